import ./helpers { back, front, plain_class, played }

const lamp = Spot { x: 250.0, depth: 400.0 }

// Ben's shadow leaves from 810, and then Ada's at 750 and Cleo's at 700 swap.
fn busy_move(seconds: F64) -> Replay {
  seats = [front(:ada, :truant, 500), back(:ben, :pupil, 698), back(:cleo, :pupil, 610)]
  before = plain_class(seats, [600, 250], 830)
  Replay { ..Replay.of(before, played(before, [1])), seconds }
}

fn places(seconds: F64) -> List<F64> { busy_move(seconds).scene(lamp).figures.map(it => it.x) }

test "the pair waits for the escape, and then crosses over" {
  expect places(0.0) == [750.0, 810.0, 700.0]
  expect places(1.0) == [750.0, 874.5, 700.0]
  expect places(1.375) == [725.0, 874.5, 725.0]
  expect places(1.75) == [700.0, 874.5, 750.0]
  expect not busy_move(1.7).is_over() and busy_move(1.75).is_over()
}

test "it ends with each shadow as the class has it" {
  replay = busy_move(1.75)
  for shadow, wanted in Scene.of(replay.after, lamp).figures {
    shown = replay.scene(lamp).figures[shadow]
    expect shown.owner == wanted.owner and shown.scale.is_near(wanted.scale, 1e-9)
  }
}
