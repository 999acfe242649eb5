import /site/src/lessons

// Its desks are at 370, 460, 460 and 750, and its hooks at 140, 310, 500 and 640.
fn passing_notes() -> Room { lessons.all[1].room }

test "a lesson has no faults, until a desk, a hook, the door or the lamp is misplaced" {
  var room = passing_notes()
  expect faults(room) == 0
  match each(0..5) {
    0 => room.seats[0].desk.x = 390
    1 => room.hooks[3].x = 590
    2 => room.hooks[3].depth = 450
    3 => room.door = puzzle.door(400)
    else => room.start = 3
  }

  expect faults(room) > 0
}
