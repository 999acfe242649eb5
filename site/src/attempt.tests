import ./helpers { puzzle_titled }

// The history used to stop at 1,000, which left Rewind in the dead end and Restart disabled. This
// skips the page, where so many moves take over a minute.
test "every move of a very long game can be taken back, even after a Restart" {
  registration = puzzle_titled("Registration")
  var game = Attempt(registration.room, registration.par)
  for hook in [0] + List.filled_by(3000, i => 1 + i % 2) { expect game.hang_lamp(hook) }
  expect game.restart()
  for hangs in reverse 0..=3001 {
    // Once Ben's shadow has gone, by the first move, all the rest are free.
    expect game.take_back()
      and game.tally.class.hangs == hangs
      and game.tally.moves == min(hangs, 1)
  }

  expect not game.can_undo()
}
