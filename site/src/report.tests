import ./helpers { back, front, plain_class, played }

// From the second hook, the shadows are at 750, 810 and 700, and the first overlaps both others.
// From the third, they're at 700, 797.5 and 687.5. From the first, they're far apart.
fn three(door: Int) -> Class {
  seats = [front(:ada, :truant, 500), back(:ben, :pupil, 698), back(:ms_owl, :teacher, 610)]
  plain_class(seats, [600, 250, 300], door)
}

fn last_move(start: Class, hooks: [Int]) -> Text {
  in_words(played(start, hooks[..hooks.size - 1]), played(start, hooks))
}

test "a crowd, a swap and an idle move are each told" {
  expect last_move(three(890), [1]) == "Ada, Ben and Ms Owl are too crowded to swap."
  expect last_move(three(890), [2]) == "Ada and Ms Owl swap shadows."
  expect last_move(three(890), [2, 0]) == "No shadows meet."
}

test "an escape is told before the swap that follows it, and only once" {
  expect last_move(three(830), [1])
    == "An unmarked shadow slips out from Ben’s desk. Ada and Ms Owl swap shadows."
  expect last_move(three(830), [1, 2]) == "Ada and Ms Owl swap shadows."
}

test "an escape names the shadow's role and its last owner" {
  expect last_move(three(260), [1, 0]) == "A truant slips out from Ada’s desk."
  expect last_move(three(260), [2, 0]) == "The teacher’s shadow slips out from Ada’s desk."
}

test "a shadow is at its own desk, with someone else, or outside" {
  expect whereabouts(three(830), 0) == "at its own desk"
  expect whereabouts(played(three(830), [1]), 0) == "with Ms Owl"
  expect whereabouts(played(three(830), [1]), 1) == "outside"
}
