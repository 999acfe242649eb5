// Reads a preview's signs back from the picture.
import test_tabs { BrowserTab, TestColor }
import ../lessons
import ../model
import ../pixels { Picture, picture }
import ../player {
  choose_lesson, choose_room, let_lamp_glide, open_game, open_in_window, play, settle,
}

with test_tabs

// From hook 2 the pair overlaps from 722.7 to 773.2, and from hook 1 Ben's shadow is at 917.
test "a sign is drawn on the wall only while a hook is being tried" {
  tab = open_game()
  tab.hover("Hook 2")
  let_lamp_glide()
  expect picture(tab).color_at(760.0, 262.0) == TestColor { r: 255, g: 207, b: 92, a: 255 }
  tab.hover("Hook 1")
  let_lamp_glide()
  expect picture(tab).color_at(926.0, 264.0) == TestColor { r: 143, g: 227, b: 168, a: 255 }
  play(tab, [2])
  expect picture(tab).shade_at(760.0) != :bare
}

fn sign_when_trying(tab: BrowserTab, lesson: Str, hook: Int, x: F64, y: F64 = 262.0) -> Sign? {
  choose_lesson(tab, lesson)
  tab.hover("Hook {hook}")
  settle()
  picture(tab).sign_at(x, y: y)
}

// Each x is the middle of a shadow, or of a pair's overlap, worked out by similar triangles.
test "each of the four signs has its own color and symbol" {
  tab = open_in_window(1280, 800, pixel_ratio: 2.0)
  expect sign_when_trying(tab, "Registration", 1, 917.4) == :exit
  expect sign_when_trying(tab, "Three’s a Crowd", 1, 543.5) == :swap

  // This one has gone up two places, out of the way of the rest of its crowd.
  expect sign_when_trying(tab, "Three’s a Crowd", 1, 944.4, y: 194.0) == :crowd
  expect sign_when_trying(tab, "Teacher’s Pet", 1, 843.5) == :teacher_out
  expect sign_when_trying(tab, "Teacher’s Pet", 2, 753.1) is none
}

test "each first move that would lose a lesson has the warning, in its usual place" {
  set_time_limit(120s)
  tab = open_in_window(1280, 800, pixel_ratio: 2.0)
  var warned = List<Text>()
  for lesson in lessons.all {
    room = lesson.room
    teacher = room.seats.first_where(seat => seat.role == :teacher) else panic("no teacher")
    for number, hook in room.hooks {
      next = model.opening(room).after(room, number) else continue
      if not next.is_lost() { continue }
      (left, right) = model.ends(hook, teacher.desk)
      expect sign_when_trying(tab, lesson.title, number + 1, (left + right) / 2.0) == :teacher_out
      warned.push(lesson.title)
    }
  }

  // In this one, two truants' signs land at the door too.
  expect warned.has("Fire Drill")
}

// Whether this sign is at x, anywhere from the foot of a shadow up to its head.
fn has_sign(shown: Picture, sign: Sign, x: F64) -> Bool {
  List.filled_by(50, i => 262.0 - 2.0 * F64(i)).any(y => shown.sign_at(x, y: y) == sign)
}

// In each, a pair overlaps in the middle of a third shadow, which is at the door.
test "a swap's sign leaves the sign of a shadow that slips out whole" {
  (number, hooks, exit, swaps) =
    each((47, List<Int>(), 846.7, [590.1, 842.4]), (81, [3], 806.3, [543.5, 803.2]))
  tab = open_in_window(1280, 800, pixel_ratio: 2.0)
  choose_room(tab, "Hard", number)
  play(tab, hooks)
  tab.hover("Hook 2")
  settle()
  shown = picture(tab)
  expect has_sign(shown, :exit, exit) and swaps.all(x => has_sign(shown, :swap, x))
}
