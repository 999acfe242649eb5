// Reads the picture back: by hand in the first lesson, and by the plain model in all of them.
// art/desks.tests has the names, and art/signs.tests the signs.
import test_tabs { css, wait }
import ./class { Class }
import ./lessons
import ./model { Position }
import ./pixels { Badge, Picture, Shade, floor_at, picture }
import ./player { choose_lesson, open_game, open_still_game, play, settle }
import ./room { Role, Room }
import ./solver

with test_tabs

test "the classroom is drawn, with blue sky in its doorway" {
  tab = open_game()
  (sky, wall) = (picture(tab).color_at(912.0, 110.0), picture(tab).color_at(820.0, 110.0))
  expect sky.b > sky.r and wall.r > wall.b
}

test "the door's frame runs from 850 to 950, as the rules have it" {
  tab = open_game()
  expect picture(tab).has_door(850.0, 950.0)
}

// The lamp is at 540, and 470 from the wall. So the back row's shadows are 470 / 370 of life size,
// and the front row's are 470 / 240.
test "the first lesson's shadows fall where similar triangles put them" {
  tab = open_game()
  expect picture(tab).has_shadow(:teacher, 334.2, 390.1)
  expect picture(tab).has_shadow(:plain, 477.3, 563.5)
  expect picture(tab).has_shadow(:truant, 664.5, 720.4)
}

// From hook 3, Ben's desk casts the wide shadow, and Hana's the narrow one.
test "after a swap, each shadow is drawn at its new owner's place and size" {
  tab = open_game()
  play(tab, [2, 3])
  expect picture(tab).has_shadow(:truant, 477.3, 563.5)
    and picture(tab).has_shadow(:plain, 664.5, 720.4)
}

// The badge is at the top right of a desk, and its star is gold at the center.
test "the star on a desk moves to the truant's new owner" {
  tab = open_game()
  expect picture(tab).is_gold(693.0, 342.0) and not picture(tab).is_gold(563.0, 452.5)
  play(tab, [2])
  expect picture(tab).is_gold(563.0, 452.5) and not picture(tab).is_gold(693.0, 342.0)
}

test "the shade on the floor has the color of the shadow that the desk owns" {
  tab = open_game()
  before = picture(tab).color_at(522.0, 330.0)
  play(tab, [2, 3])
  after = picture(tab).color_at(522.0, 330.0)
  expect before.r > before.b and after.b > after.r
}

test "an escaped truant plays outside, and its last owner is left open-mouthed" {
  tab = open_game()
  tab.resize(1280, 800, pixel_ratio: 2.0)
  wait(400ms)
  (grass, lip) = (picture(tab).color_at(880.0, 268.0), picture(tab).color_at(530.0, 422.3))
  play(tab, [2, 1])
  (truant, mouth) = (picture(tab).color_at(880.0, 268.0), picture(tab).color_at(530.0, 422.3))
  expect grass.g > grass.b and truant.b > truant.g
  expect lip.r > 200 and mouth.r < 130
}

table shade_of(role: Role) -> Shade {
  :pupil   => :plain
  :truant  => :truant
  :teacher => :teacher
}

table badge_of(held: Role?) -> Badge {
  some(:truant)  => :star
  some(:teacher) => :mortarboard
  else           => :no_badge
}

// Looks on both sides of each end of each desk's shadow, even one that should have gone.
fn expect_shadows(shown: Picture, room: Room, position: Position) {
  wall = room.seats.map(seat => model.ends(room.hooks[position.lamp], seat.desk))
  edges = wall.flat_map(ends => [ends.0, ends.1])
  for x in edges.flat_map(edge => [edge - 3.0, edge + 3.0]) {
    is_in_doorway = F64(room.door.left) - 2.0 < x < F64(room.door.right) + 2.0
    if is_in_doorway or edges.any(edge => (edge - x).abs() < 2.0) { continue }
    var shades = List<Shade>()
    for desk, (left, right) in wall {
      if position.held[desk] is some(role) and left < x < right { shades.push(shade_of(role)) }
    }

    match shades {
      [] => expect shown.shade_at(x) == :bare
      [only] => expect shown.shade_at(x) == only
      else => expect shown.shade_at(x) != :bare
    }
  }
}

fn expect_picture(shown: Picture, room: Room, position: Position) {
  expect shown.has_door(F64(room.door.left), F64(room.door.right))
  for number, hook in room.hooks { expect shown.has_lamp(hook) == (number == position.lamp) }
  expect room.seats.map(seat => shown.badge_on(seat.desk)) == position.held.map(it => badge_of(it))
  expect_shadows(shown, room, position)
}

fn expect_stands(shown: Picture, room: Room) {
  (canvas, buttons) =
    (shown.tab.bounding_box(css("canvas")), shown.tab.bounding_boxes(css(".hook")))
  expect buttons.size == room.hooks.size
  for number, hook in room.hooks {
    button = buttons[number]
    expect shown.has_stand(hook)
    expect (button.x + button.width / 2.0).is_near(canvas.x + F64(hook.x) * shown.zoom, 1.0)
    expect button.y < canvas.y + (floor_at(hook.depth) - 90.0) * shown.zoom
    expect button.y + button.height > canvas.y + floor_at(hook.depth) * shown.zoom
  }
}

test "at each move of each lesson's solution, the picture is what the rules say" {
  set_time_limit(120s)
  day = each(0..lessons.days.size)
  tab = open_still_game()
  shown = picture(tab)
  for lesson in lessons.all[day * lessons.per_day..(day + 1) * lessons.per_day] {
    choose_lesson(tab, lesson.title)
    settle()
    var position = model.opening(lesson.room)
    expect_stands(shown, lesson.room)
    expect_picture(shown, lesson.room, position)
    for hook in solver.shortest_route(Class(lesson.room)) else panic("no route") {
      tab.press("{hook + 1}")
      settle()
      position = position.after(lesson.room, hook) else panic("the move was refused")
      expect_picture(shown, lesson.room, position)
    }
  }
}
