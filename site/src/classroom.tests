// Reads the picture back in every lesson, and compares it with the plain model.
import test_tabs { BrowserTab, css }
import ./class { Class }
import ./lessons
import ./light { Desk }
import ./model { Position }
import ./pixels { Badge, Picture, Shade, floor_at, picture }
import ./player {
  caption, choose_lesson, choose_room, open_in_window, open_still_game, play, register, settle,
}
import ./room { Role, Room }
import ./scene { Sign }
import ./solver

with test_tabs

table shade_of(role: Role) -> Shade {
  :pupil   => :plain
  :truant  => :truant
  :teacher => :teacher
}

table badge_of(held: Role?) -> Badge {
  some(:truant)  => :star
  some(:teacher) => :mortarboard
  else           => :no_badge
}

// Looks on both sides of each end of each desk's shadow, even one that should have gone.
fn expect_shadows(shown: Picture, room: Room, position: Position) {
  wall = room.seats.map(seat => model.ends(room.hooks[position.lamp], seat.desk))
  edges = wall.flat_map(ends => [ends.0, ends.1])
  for x in edges.flat_map(edge => [edge - 3.0, edge + 3.0]) {
    is_in_doorway = F64(room.door.left) - 2.0 < x < F64(room.door.right) + 2.0
    if is_in_doorway or edges.any(edge => (edge - x).abs() < 2.0) { continue }
    var shades = List<Shade>()
    for desk, (left, right) in wall {
      if position.held[desk] is some(role) and left < x < right { shades.push(shade_of(role)) }
    }

    match shades {
      [] => expect shown.shade_at(x) == :bare
      [only] => expect shown.shade_at(x) == only
      else => expect shown.shade_at(x) != :bare
    }
  }
}

fn expect_picture(shown: Picture, room: Room, position: Position) {
  expect shown.has_door(F64(room.door.left), F64(room.door.right))
  for number, hook in room.hooks { expect shown.has_lamp(hook) == (number == position.lamp) }
  expect room.seats.map(seat => shown.badge_on(seat.desk)) == position.held.map(it => badge_of(it))
  expect_shadows(shown, room, position)
}

fn expect_stands(shown: Picture, room: Room) {
  (canvas, buttons) =
    (shown.tab.bounding_box(css("canvas")), shown.tab.bounding_boxes(css(".hook")))
  expect buttons.size == room.hooks.size
  for number, hook in room.hooks {
    button = buttons[number]
    expect shown.has_stand(hook)
    expect (button.x + button.width / 2.0).is_near(canvas.x + F64(hook.x) * shown.zoom, 1.0)
    expect button.y < canvas.y + (floor_at(hook.depth) - 90.0) * shown.zoom
    expect button.y + button.height > canvas.y + floor_at(hook.depth) * shown.zoom
  }
}

test "at each move of each lesson's solution, the picture is what the rules say" {
  set_time_limit(120s)
  day = each(0..lessons.days.size)
  tab = open_still_game()
  shown = picture(tab)
  for lesson in lessons.all[day * lessons.per_day..(day + 1) * lessons.per_day] {
    choose_lesson(tab, lesson.title)
    settle()
    var position = model.opening(lesson.room)
    expect_stands(shown, lesson.room)
    expect_picture(shown, lesson.room, position)
    for hook in solver.shortest_route(Class(lesson.room)) else panic("no route") {
      tab.press("{hook + 1}")
      settle()
      position = position.after(lesson.room, hook) else panic("the move was refused")
      expect_picture(shown, lesson.room, position)
    }
  }
}

// Fonts differ from one machine to the next, but these three are far apart in width in any of them.
fn has_names_in_order(shown: Picture) -> Bool {
  elif = shown.name_width(Desk { x: 780, depth: 100 }) else return false
  cleo = shown.name_width(Desk { x: 400, depth: 100 }) else return false
  ms_owl = shown.name_width(Desk { x: 530, depth: 230 }) else return false
  15 < elif and elif + 3 < cleo and cleo + 10 < ms_owl
}

test "a desk shows its own person's name, whichever shadow it has" {
  tab = open_in_window(1280, 800, pixel_ratio: 2.0)
  choose_lesson(tab, "The Last Bell")
  settle()
  expect has_names_in_order(picture(tab))
  tab.press("5")
  settle()
  expect caption(tab).ends_with("Cleo and Ms Owl swap shadows.")
  expect register(tab)[2] == "Keep Ms Owl’s inside It’s with Cleo."
  expect has_names_in_order(picture(tab))
}

fn sign_when_trying(tab: BrowserTab, lesson: Str, hook: Int, x: F64, y: F64 = 262.0) -> Sign? {
  choose_lesson(tab, lesson)
  tab.hover("Hook {hook}")
  settle()
  picture(tab).sign_at(x, y: y)
}

// Each x is the middle of a shadow, or of a pair's overlap, worked out by similar triangles.
test "each of the four signs has its own color and symbol" {
  tab = open_in_window(1280, 800, pixel_ratio: 2.0)
  expect sign_when_trying(tab, "Registration", 1, 917.4) == :exit
  expect sign_when_trying(tab, "Three’s a Crowd", 1, 543.5) == :swap

  // This one has gone up two places, out of the way of the rest of its crowd.
  expect sign_when_trying(tab, "Three’s a Crowd", 1, 944.4, y: 194.0) == :crowd
  expect sign_when_trying(tab, "Teacher’s Pet", 1, 843.5) == :danger
  expect sign_when_trying(tab, "Teacher’s Pet", 2, 753.1) is none
}

test "each first move that would lose a lesson has the warning, in its usual place" {
  set_time_limit(120s)
  tab = open_in_window(1280, 800, pixel_ratio: 2.0)
  var warned = List<Text>()
  for lesson in lessons.all {
    room = lesson.room
    teacher = room.seats.first_where(seat => seat.role == :teacher) else panic("no teacher")
    for number, hook in room.hooks {
      next = model.opening(room).after(room, number) else continue
      if not next.is_lost() { continue }
      (left, right) = model.ends(hook, teacher.desk)
      expect sign_when_trying(tab, lesson.title, number + 1, (left + right) / 2.0) == :danger
      warned.push(lesson.title)
    }
  }

  // In this one, two truants' signs land at the door too.
  expect warned.has("Fire Drill")
}

// Whether this sign is at x, anywhere from the foot of a shadow up to its head.
fn has_sign(shown: Picture, sign: Sign, x: F64) -> Bool {
  List.filled_by(50, i => 262.0 - 2.0 * F64(i)).any(y => shown.sign_at(x, y: y) == sign)
}

// In each, a pair overlaps in the middle of a third shadow, which is at the door.
test "a swap's sign leaves the sign of a shadow that slips out whole" {
  (number, hooks, exit, swaps) =
    each((47, List<Int>(), 846.7, [590.1, 842.4]), (81, [3], 806.3, [543.5, 803.2]))
  tab = open_in_window(1280, 800, pixel_ratio: 2.0)
  choose_room(tab, "Hard", number)
  play(tab, hooks)
  tab.hover("Hook 2")
  settle()
  shown = picture(tab)
  expect has_sign(shown, :exit, exit) and swaps.all(x => has_sign(shown, :swap, x))
}
