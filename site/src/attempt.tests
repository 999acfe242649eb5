import ./lessons

// The history used to stop at 1,000, which left Rewind in the dead end and Restart disabled. This
// skips the page, where so many moves take over a minute.
test "every move of a very long game can be taken back, even after a Restart" {
  var game = Attempt(lessons.all[0].room)
  for hook in [0] + List.filled_by(3000, i => 1 + i % 2) { expect game.hang_lamp(hook) }
  expect game.restart()
  for moves in reverse 0..=3001 { expect game.take_back() and game.class.hangs == moves }
  expect not game.can_undo()
}
