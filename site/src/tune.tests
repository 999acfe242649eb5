import ./helpers { back, front, plain_class, played }
import ./room { Role }

// From the third hook the two shadows swap, and from the second, the back desk's leaves.
fn last_tune(other: Role, hooks: [Int]) -> List<Note> {
  start = plain_class([front(:ada, :truant, 500), back(:ben, other, 700)], [600, 200, 260], 850)
  for_move(Replay.of(played(start, hooks[..hooks.size - 1]), played(start, hooks)))
}

test "an idle move only clinks, and a swap adds two voices" {
  expect last_tune(:pupil, [2, 0]).size == 1 and last_tune(:pupil, [2]).size == 3
}

test "a win ends high and a loss ends low, once the shadow is out" {
  (win, loss) = (last_tune(:pupil, [2, 1]), last_tune(:teacher, [1]))
  expect win.last()?.to == 1047.0 and loss.last()?.to == 220.0
  expect win[2].at > 1.0 and loss[2].at > 1.0
}
