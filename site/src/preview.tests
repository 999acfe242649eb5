// art/signs.tests reads the signs back from the picture.
import ./class { Class }
import ./helpers { back, every_puzzle, front, plain_class, played, try_every_move }
import ./scene { Figure, Spot }

// The shadows would be from 706 to 794, from 782.5 to 837.5, and from 672.5 to 727.5.
fn signs_with(second: Role, door: Int) -> List<(Sign, F64)> {
  seats = [front(:ada, :truant, 500), back(:ben, second, 698), back(:cleo, :pupil, 610)]
  class = plain_class(seats, [600, 250], door)
  shown = Scene.of(class, Spot.of(class.room.hooks[1]))
  signs_for(shown, Report.of(class, played(class, [1]))).map(it => (it.sign, it.x))
}

test "signs mark a crowd, a pair's overlap, a way out, and the teacher at the door" {
  expect signs_with(:pupil, 890) == [(:crowd, 750.0), (:crowd, 810.0), (:crowd, 700.0)]
  expect signs_with(:pupil, 830) == [(:exit, 810.0), (:swap, 716.75)]
  expect signs_with(:teacher, 830) == [(:teacher_out, 810.0), (:swap, 716.75)]
}

test "the warning is put up first, so that no other sign at the door takes its place" {
  expect signs_with(:teacher, 720) == [(:teacher_out, 810.0), (:exit, 750.0), (:exit, 700.0)]
}

// Whether the sign's middle is between the shadow's sides, and no higher than the top of its head.
fn is_on(placard: Placard, figure: Figure) -> Bool {
  figure.ends().0 < placard.x < figure.ends().1 and 290.0 - 95.0 * figure.scale < placard.y < 290.0
}

fn expect_clear_signs(before: Class, after: Class) {
  shown = Scene.of(before, Spot.of(before.room.hooks[after.lamp]))
  move = Report.of(before, after)
  signs = signs_for(shown, move)
  for i, placard in signs {
    expect signs[..i].all(it => (it.x - placard.x).hypot(it.y - placard.y) >= 34.0)
  }

  // Each sign that there should be, with the shadows that it's about.
  var wanted = move.crowded.map(it => (Sign.crowd, List.filled(1, it)))
  for (a, b) in move.swaps { wanted.push((:swap, [a, b])) }
  for shadow in move.escaped {
    wanted.push(
      (if before.room.seats[shadow].role == :teacher { :teacher_out } else { :exit }, [shadow])
    )
  }

  expect signs.size == wanted.size
  for (sign, shadows) in wanted {
    figures = shadows.map(it => shown.figures[it])
    middle = (figures.map(it => it.ends().0).max() else 0.0) / 2.0
      + (figures.map(it => it.ends().1).min() else 0.0) / 2.0
    expect signs.any(placard => {
      placard.sign == sign
        and placard.x.is_near(middle, 0.01)
        and figures.all(it => is_on(placard, it))
    })
  }
}

test "in every preview of every lesson and room, each sign is clear, and on its own shadows" {
  set_time_limit(120s)
  for it in every_puzzle().chunks(45).list()[each(0..7)] {
    try_every_move(it.room, (stop, _, next) => {
      if next is some(after) { expect_clear_signs(stop.class, after) }
    })
  }
}
