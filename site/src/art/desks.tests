import test_tabs { BrowserTab, wait }
import ../helpers { puzzle_titled }
import ../lessons
import ../light { Desk }
import ../people { Person }
import ../pixels { Picture, floor_at, picture }
import ../player {
  caption, choose_lesson, choose_room, open_in_window, open_still_game, register, settle,
}
import ../room { Room }
import ./paint { Lettering }

type Reader {}

Reader is Lettering {
  fn write(self, _pen: Pen, _size: F64, _text: Str, _x: F64, _y: F64) {}
}

data Word { text: Text, size: F64, x: F64, y: F64 }

const wall_words = 27

// All that's written in the latest frame, after the bunting's alphabet and the sign over the door.
fn words_in_room() -> List<Word> {
  wait(1s)  // A still game draws a frame a second.
  calls = Lettering.write.calls
  start = calls.find_last_where(call => call.args.text == "A") else panic("no frame was drawn")
  written = calls[start..].map(call => {
    Word { text: call.args.text, size: call.args.size, x: call.args.x, y: call.args.y }
  })

  expect written[..wall_words].map(it => it.text).join("") == "ABCDEFGHIJKLMNOPQRSTUVWXYZEXIT"
  written[wall_words..]
}

fn expect_own_names(written: [Word], room: Room) {
  expect written.size == room.seats.size
  for seat in room.seats {
    name = written.first_where(it => it.text == seat.person.title) else panic("a name is missing")
    expect name.x == F64(seat.desk.x) and -20.0 < name.y - floor_at(seat.desk.depth) < -5.0
  }
}

test "Registration's desks have their four names, and no other words"
    with test_tabs, Lettering = Reader {} {
  _ = open_still_game()
  expect words_in_room() == [
    Word { text: "Ada", size: 14.0, x: 270.0, y: 418.75 },
    Word { text: "Ms Owl", size: 14.0, x: 400.0, y: 363.5 },
    Word { text: "Ben", size: 14.0, x: 530.0, y: 474.0 },
    Word { text: "Hana", size: 14.0, x: 660.0, y: 363.5 },
  ]
}

test "in every lesson each desk has just its own name, before a move and after one"
    with test_tabs, Lettering = Reader {} {
  set_time_limit(120s)
  (day, tab) = (each(0..lessons.days.size), open_in_window(360, 640))
  for lesson in lessons.all[day * lessons.per_day..(day + 1) * lessons.per_day] {
    choose_lesson(tab, lesson.title)
    expect_own_names(words_in_room(), lesson.room)
    tab.press("1")
    expect_own_names(words_in_room(), lesson.room)
  }
}

fn expect_legible(tab: BrowserTab, names: Int) {
  (written, zoom) = (words_in_room(), picture(tab).zoom)
  expect written.size == names
  for name in written { expect name.size * zoom >= 8.0 }
}

test "The Last Bell's seven names are in type of 8 pixels or more on a phone"
    with test_tabs, Lettering = Reader {} {
  tab = open_in_window(390, 800)
  choose_lesson(tab, "The Last Bell")
  expect_legible(tab, 7)
}

// The picture is narrowest in the first two, and in a short window on each side of 760 wide.
const windows = [
  (360, 360), (360, 800), (375, 667), (568, 320), (571, 900), (760, 400), (761, 360), (844, 390),
  (1001, 500), (1920, 1080),
]

test "names are in type of 8 pixels or more, in any window from 360 wide up"
    with test_tabs, Lettering = Reader {} {
  set_time_limit(120s)
  (ratio, tab) = (each(1.0, 3.0), open_still_game())
  for (width, height) in windows {
    tab.resize(width, height, pixel_ratio: ratio)
    expect_legible(tab, 4)
  }
}

// This reads the real letters. `widths` has how wide each name has been in other rooms.
fn expect_clear_names(shown: Picture, room: Room, edit widths: Map<Person, Int>) {
  seats = room.seats
  names = seats.map(seat => shown.name_ends(seat.desk) else panic("a name is hidden"))
  for i, seat in seats {
    (left, right) = names[i]
    expect [left - 2, right + 2].all(x => shown.is_front_of(seat, x))
    for other in 0..i {
      is_beside = seats[other].desk.depth == seat.desk.depth
      expect not is_beside or names[other].1 + 8 < left or right + 8 < names[other].0
    }

    // One that was partly hidden would be narrower than it is elsewhere.
    expect (right - left - widths.get_or_insert(seat.person, right - left)).abs() <= 2
  }
}

// A phone is where the names are largest beside the desks.
test "on a phone every name lies whole on the front of its own desk, clear of the others"
    with test_tabs {
  set_time_limit(120s)
  tab = open_in_window(each(360, 390), 800, pixel_ratio: 3.0)
  shown = picture(tab)
  var widths = Map<Person, Int>()
  for lesson in lessons.all {
    choose_lesson(tab, lesson.title)
    settle()
    expect_clear_names(shown, lesson.room, edit widths)
  }

  // Even the shortest name is as wide as 8-pixel type makes it, in any font.
  expect widths.all((_, width) => F64(width) * shown.zoom > 1.2 * 8.0)
}

test "Hard 100's seven names are in type of 8 pixels or more on a small phone"
    with test_tabs, Lettering = Reader {} {
  tab = open_in_window(360, 640)
  choose_room(tab, "Hard", 100)
  expect_legible(tab, 7)
  expect_own_names(words_in_room(), puzzle_titled("Hard 100").room)
}

// In Hard 97, the two longest names are as close as desks can be.
test "on a small phone no name covers another, even in the tightest homework" with test_tabs {
  set_time_limit(120s)
  tab = open_in_window(360, 640, pixel_ratio: 3.0)
  var widths = Map<Person, Int>()
  for number in [100, 97] {
    choose_room(tab, "Hard", number)
    settle()
    expect_clear_names(picture(tab), puzzle_titled("Hard {number}").room, edit widths)
  }
}

// Fonts differ from one machine to the next, but these three are far apart in width in any of them.
fn has_names_in_order(shown: Picture) -> Bool {
  elif = shown.name_width(Desk { x: 780, depth: 100 }) else return false
  cleo = shown.name_width(Desk { x: 400, depth: 100 }) else return false
  ms_owl = shown.name_width(Desk { x: 530, depth: 230 }) else return false
  15 < elif and elif + 3 < cleo and cleo + 10 < ms_owl
}

test "a desk shows its own person's name, whichever shadow it has" with test_tabs {
  tab = open_in_window(1280, 800, pixel_ratio: 2.0)
  choose_lesson(tab, "The Last Bell")
  settle()
  expect has_names_in_order(picture(tab))
  tab.press("5")
  settle()
  expect caption(tab).ends_with("Cleo and Ms Owl swap shadows.")
  expect register(tab)[2] == "Keep Ms Owl’s inside It’s with Cleo."
  expect has_names_in_order(picture(tab))
}
