import ./helpers { back, front, plain_class, played }
import ./lessons
import ./room { Role }
import ./solver

test "through every lesson, each shadow is drawn just where the rules have it" {
  for lesson in lessons.all {
    var class = Class(lesson.room)
    for hook in solver.shortest_route(class) else panic("no route") {
      class = class.after_move(hook) else panic("refused")
      figures =
        Scene.of(class, Spot.of(class.room.hooks[hook])).figures.filter(it => it.freedom == 0.0)
      expect figures.size == class.wall().count(span => span is not none)
      for figure in figures {
        span = class.wall()[figure.shadow] else panic("an escaped shadow is on the wall")
        expect figure.ends().0.is_near(F64(span.left) / F64(span.per), 1e-9)
        expect figure.ends().1.is_near(F64(span.right) / F64(span.per), 1e-9)
      }
    }
  }
}

// The shadows would be from 706 to 794, from 782.5 to 837.5, and from 672.5 to 727.5.
fn signs_with(second: Role, door: Int) -> List<(Sign, F64)> {
  seats = [front(:ada, :truant, 500), back(:ben, second, 698), back(:cleo, :pupil, 610)]
  class = plain_class(seats, [600, 250], door)
  var shown = Scene.of(class, Spot.of(class.room.hooks[1]))
  shown.foretell(Report.of(class, played(class, [1])))
  shown.signs
}

test "signs mark a crowd, a pair's overlap, a way out, and the teacher at the door" {
  expect signs_with(:pupil, 890) == [(:crowd, 750.0), (:crowd, 810.0), (:crowd, 700.0)]
  expect signs_with(:pupil, 830) == [(:exit, 810.0), (:swap, 716.75)]
  expect signs_with(:teacher, 830) == [(:swap, 716.75), (:danger, 810.0)]
}

test "the warning is drawn last, so that no other sign at the door covers it" {
  expect signs_with(:teacher, 720) == [(:exit, 750.0), (:exit, 700.0), (:danger, 810.0)]
}
