import clock { FakeClock }
import test_tabs { BrowserTab, css, wait }
import ./player {
  Device, choose_room, follow_hints, give_scores, moves, open_in_window, open_on, open_still_game,
  outlast_double_press, room_button, set_tab, title_shown, whole_set,
}

with test_tabs

test "the week comes first, and each set has its hundred rooms in order" {
  tab = open_still_game()
  tab.click("Timetable")
  expect tab.texts(css("dialog h3")) == ["The week", "Homework"]
  expect tab.is_focused(css(".period", showing: "Registration"))
  for set in ["Hard", "Medium", "Easy"] {
    tab.click(set_tab(set))
    expect tab.texts(css(".room")) == List.filled_by(100, i => "{set} {i + 1}")
  }
}

test "from a room, the timetable opens at its set, with just that room marked" {
  tab = open_still_game()
  choose_room(tab, "Medium", 12)
  tab.click("Timetable")
  expect tab.is_focused(set_tab("Medium"))
  expect tab.texts(css("[aria-current=true]")) == ["Medium 12"]
  tab.click(set_tab("Hard"))
  expect tab.texts(css("[aria-current=true]")) == []
}

test "a room can be chosen by keys alone" {
  tab = open_still_game()
  tab.press_in("Timetable", "enter")
  for _ in 0..20 {
    if not tab.is_focused(set_tab("Easy")) { tab.press("tab") }
  }

  for key in ["right", "right", "tab", "tab", "end", "right", "up", "left", "enter"] {
    tab.press(key)
  }

  expect title_shown(tab) == "Hard 89"
}

test "Down goes to the room that's just below, however many are in a row" {
  (width, below) = each((760, 8), (761, 13))
  tab = open_in_window(width, 800)
  tab.click("Timetable")
  tab.press_in(room_button(50), "home")
  for key in ["left", "up", "right", "right", "down"] { tab.press(key) }
  expect tab.is_focused(room_button(below))
  expect tab.bounding_box(room_button(below)).x == tab.bounding_box(room_button(3)).x
}

test "on a phone a finger can choose Hard 100, and even full marks need no sideways scrolling" {
  tab = open_in_window(360, 640)
  give_scores(tab, whole_set("Easy", 3) + whole_set("Medium", 5) + whole_set("Hard", 8), "Drama")
  tab.tap("Timetable")
  tab.tap(set_tab("Hard"))
  expect tab.texts(css("[role=tab] small")).all(it => it == "300 of 300 stars")
  expect not tab.overflows_horizontally(css("html, dialog, dialog button, [role=tablist], .rooms"))
  expect tab.bounding_boxes(css(".room")).all(it => it.width >= 44.0 and it.height >= 44.0)

  // A player takes a while to scroll down.
  outlast_double_press()
  tab.tap(room_button(100))
  expect title_shown(tab) == "Hard 100" and not tab.overflows_horizontally(css("html"))
}

test "Close stays in sight at the foot of the rooms" {
  tab = open_in_window(360, 640)
  tab.click("Timetable")
  tab.press_in(room_button(1), "end")
  expect tab.bounding_box(room_button(100)).y < 600.0 and tab.bounding_box("Close").y > 0.0
}

fn clock_at(moment: Str) -> FakeClock {
  FakeClock { ms: (time.parse(moment) else panic("that isn't a moment")).ms() }
}

fn todays(tab: BrowserTab) -> List<Text> { tab.texts(css(".today button b")) }

test "today's homework goes by the player's own date" {
  set_time_limit(120s)
  (moment, zone, number) = each(
    ("2027-01-08T23:00:00Z", "Europe/London", 8),
    ("2027-01-08T23:00:00Z", "Asia/Tokyo", 9),
    ("2027-01-01T03:00:00Z", "America/New_York", 100),
    ("2027-04-10T22:30:00Z", "Europe/London", 100),
    ("2027-04-10T23:30:00Z", "Europe/London", 1),
    ("2028-03-01T12:00:00Z", "UTC", 26),
  )
  with Clock = clock_at(moment) {
    tab = open_on(Device { time_zone: zone })
    tab.click("Timetable")
    expect todays(tab) == ["Easy {number}", "Medium {number}", "Hard {number}"]
    tab.click(css(".today button", showing: "Medium"))
    expect title_shown(tab) == "Medium {number}"
  }
}

test "midnight leaves the game and an open timetable alone, and shows when that's next opened"
    with Clock = clock_at("2027-01-08T23:59:55Z") {
  tab = open_on(Device { time_zone: "Europe/London" })
  tab.click("Timetable")
  tab.click(css(".today button", showing: "Hard"))
  follow_hints(tab, 1)
  tab.click("Timetable")
  wait(10s)
  tab.click(set_tab("Easy"))
  expect todays(tab) == ["Easy 8", "Medium 8", "Hard 8"]
  tab.click("Close")

  // Timetable is just under Close.
  outlast_double_press()
  tab.click("Timetable")
  expect todays(tab) == ["Easy 9", "Medium 9", "Hard 9"]
  expect title_shown(tab) == "Hard 8" and moves(tab) == "1"
}
