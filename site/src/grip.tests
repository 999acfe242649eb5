import ./helpers { front, plain_class }

// A press on the hook at 300, in a picture that's shown at half size.
fn dragged_by(x: F64, y: F64) -> Grip {
  start = Spot { x: 300.0, depth: 400.0 }
  var grip = Grip { pointer: 1, start, pressed_at: (70.0, 90.0), zoom: 0.5, spot: start }
  grip.drag_to(70.0 + x, 90.0 + y)
  grip
}

test "a hook catches the lamp from nearby, and not from between hooks or from the wall" {
  room = plain_class([front(:ada, :truant, 500)], [300, 500], 900).room
  expect dragged_by(0.0, 0.0).hook_in_reach(room) == 0
  expect dragged_by(90.0, 20.0).hook_in_reach(room) == 1
  expect dragged_by(50.0, 0.0).hook_in_reach(room) is none
  expect dragged_by(100.0, -150.0).hook_in_reach(room) is none
}

test "the lamp can't be carried in among the desks, or out of the picture" {
  expect dragged_by(-900.0, -900.0).lamp_spot() == Spot { x: 40.0, depth: 380.0 }
  expect dragged_by(900.0, 900.0).lamp_spot() == Spot { x: 960.0, depth: 500.0 }
}
