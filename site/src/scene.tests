import ./lessons
import ./solver

test "through every lesson, each shadow is drawn just where the rules have it" {
  for lesson in lessons.all {
    var class = Class(lesson.room)
    for hook in solver.shortest_route(class) else panic("no route") {
      class = class.after_move(hook) else panic("refused")
      figures =
        Scene.of(class, Spot.of(class.room.hooks[hook])).figures.filter(it => it.freedom == 0.0)
      expect figures.size == class.wall().count(span => span is not none)
      for figure in figures {
        span = class.wall()[figure.shadow] else panic("an escaped shadow is on the wall")
        expect figure.ends().0.is_near(F64(span.left) / F64(span.per), 1e-9)
        expect figure.ends().1.is_near(F64(span.right) / F64(span.per), 1e-9)
      }
    }
  }
}
