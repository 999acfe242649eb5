// Two quick presses on one spot, by mouse and by finger.
import test_tabs { BoundingBox, BrowserTab, css, wait }
import ./player {
  choose_lesson, lamp_hook, lesson_title, load_puzzle, moves, open_in_window, open_still_game,
  outlast_double_press, play, result,
}

with test_tabs

type Pointer = mouse | finger

fn middle(box: BoundingBox) -> (F64, F64) { (box.x + box.width / 2.0, box.y + box.height / 2.0) }

fn middle_of(tab: BrowserTab, target: Str) -> (F64, F64) { middle(tab.bounding_box(target)) }

// A step needs a target. This is one that has all of the window, and the spot's place in it.
fn in_frontmost(tab: BrowserTab, spot: (F64, F64)) -> (Text, F64, F64) {
  target = css(if tab.count(css("dialog")) > 0 { "dialog" } else { "html" })
  box = tab.bounding_box(target)
  (target, spot.0 - box.x, spot.1 - box.y)
}

// Presses whatever is at this spot of the window.
fn press_spot(tab: BrowserTab, pointer: Pointer, spot: (F64, F64)) {
  (target, x, y) = in_frontmost(tab, spot)
  if pointer == :mouse {
    tab.point_at(target, x, y)
    tab.pointer_down()
    tab.pointer_up()
  } else {
    tab.finger_down(target, x, y)
    tab.finger_up()
  }
}

fn press_twice(tab: BrowserTab, pointer: Pointer, target: Str) {
  spot = middle_of(tab, target)
  press_spot(tab, pointer, spot)
  wait(120ms)
  press_spot(tab, pointer, spot)
}

// Hook 5 of Assembly, which loses it, is under this card's "Next lesson".
fn win_long_division() -> BrowserTab {
  tab = open_in_window(1366, 650)
  choose_lesson(tab, "Long Division")
  play(tab, [1, 3, 1, 2, 3, 1, 5])
  tab
}

test "a double click on Next lesson makes no move, and a later click on that spot does" {
  tab = win_long_division()
  spot = middle_of(tab, "Next lesson")
  press_twice(tab, :mouse, "Next lesson")
  expect lesson_title(tab) == "Assembly" and lamp_hook(tab) == "4" and moves(tab) == "0"
  expect result(tab) == "" and tab.is_disabled("Undo")
  outlast_double_press()
  press_spot(tab, :mouse, spot)
  expect lamp_hook(tab) == "5" and moves(tab) == "1"
}

test "a double tap on a lost lesson's card makes no move" {
  tab = open_in_window(844, 390)
  choose_lesson(tab, "Fire Drill")
  for button in ["Take that move back", "Start over"] {
    outlast_double_press()
    tab.tap("Hook 5")
    outlast_double_press()
    press_twice(tab, :finger, button)
    expect lamp_hook(tab) == "3" and moves(tab) == "0"
  }
}

test "a double tap on a lesson in the timetable makes no move" {
  tab = open_in_window(390, 664)
  tab.tap("Timetable")
  outlast_double_press()
  press_twice(tab, :finger, css(".period", showing: "Three’s a Crowd"))
  expect lesson_title(tab) == "Three’s a Crowd" and lamp_hook(tab) == "2" and moves(tab) == "0"
}

test "quick presses on two hooks both count, and so do two on Undo" {
  (pointer, tab) = (each(Pointer.all), open_still_game())
  choose_lesson(tab, "Fire Drill")
  outlast_double_press()
  for hook in ["Hook 1", "Hook 4"] {
    press_spot(tab, pointer, middle_of(tab, hook))
    wait(120ms)
  }

  expect moves(tab) == "2"
  press_twice(tab, pointer, "Undo")
  expect lamp_hook(tab) == "3" and moves(tab) == "0"
}

// Each of these has buttons that are removed or covered as soon as they're pressed.
table Screen | title: Str      | keys: Str     | buttons: Str {
  start      | "Drama"         | ""            | ".school > header button:not([aria-pressed])"
  dead_end   | "Registration"  | "1"           | ".dead-end button"
  won        | "Long Division" | "1312315"     | ".stage section button"
  won_room   | "Easy 2"        | "413"         | ".stage section button"
  won_week   | "The Last Bell" | "14141241425" | ".stage section button"
  lost       | "Fire Drill"    | "5"           | ".stage section button"
  timetable  | "Drama"         | ""            | "dialog button:not([role=tab])"
  rooms      | "Hard 37"       | ""            | "dialog button:not([role=tab])"
  help       | "Drama"         | ""            | "dialog button"
}

fn go_to(tab: BrowserTab, screen: Screen) {
  load_puzzle(tab, screen.title)
  for key in screen.keys.chars { tab.press("{key}") }
  if screen is :timetable | :rooms { tab.click("Timetable") }
  if screen is :help { tab.click("How to play") }
  outlast_double_press()
}

fn has_spot(box: BoundingBox, spot: (F64, F64)) -> Bool {
  box.x < spot.0 < box.x + box.width and box.y < spot.1 < box.y + box.height
}

// The middle of each of the first two buttons, and of each hook that's under a button or a
// backdrop.
fn spots_to_try(tab: BrowserTab, screen: Screen, height: Int) -> List<(F64, F64)> {
  buttons = tab.bounding_boxes(css(screen.buttons))
  dialogs = if tab.count(css("dialog")) > 0 { tab.bounding_boxes(css("dialog")) } else { [] }
  over_hooks = tab.bounding_boxes(css(".hook")).map(middle).filter(spot => {
    buttons.any(it => has_spot(it, spot)) or dialogs.any(it => not has_spot(it, spot))
  })

  (buttons[..min(2, buttons.size)].map(middle) + over_hooks).filter(it => 0.0 < it.1 < F64(height))
}

test "a second press does nothing wherever the first took a button away, in any window" {
  set_time_limit(120s)
  (width, height, pointer) =
    each((1366, 650, Pointer.mouse), (844, 390, Pointer.finger), (390, 664, Pointer.finger))
  (screen, tab) = (each(Screen.all), open_in_window(width, height))
  go_to(tab, screen)
  for spot in spots_to_try(tab, screen, height) {
    go_to(tab, screen)
    before = tab.screen()
    press_spot(tab, pointer, spot)

    // No hand is quite steady.
    again = (spot.0 + 2.0, spot.1 - 2.0)
    if pointer == :mouse {
      (target, x, y) = in_frontmost(tab, again)
      tab.point_at(target, x, y)
    }

    wait(450ms)
    after = tab.screen()
    press_spot(tab, pointer, again)
    expect after != before and tab.screen() == after
  }
}

test "just after a button has gone, a press elsewhere works, and so do the keys" {
  tab = win_long_division()
  press_twice(tab, :mouse, "Next lesson")
  tab.press_in("Hook 2", "enter")
  expect lamp_hook(tab) == "2"
  tab.press("z")
  expect lamp_hook(tab) == "4"
  press_spot(tab, :mouse, middle_of(tab, "Hook 3"))
  expect lamp_hook(tab) == "3"
}

test "a press that's dropped doesn't put off the next, once half a second has gone by" {
  tab = win_long_division()
  spot = middle_of(tab, "Next lesson")
  for _ in 0..3 {
    press_spot(tab, :mouse, spot)
    expect lesson_title(tab) == "Assembly" and lamp_hook(tab) == "4"
    wait(170ms)
  }

  press_spot(tab, :mouse, spot)
  expect lamp_hook(tab) == "5"
}

test "quick taps on the near edges of two hooks both count" {
  tab = open_in_window(360, 640)
  choose_lesson(tab, "Fire Drill")
  outlast_double_press()
  (left, right) = (tab.bounding_box("Hook 1"), tab.bounding_box("Hook 2"))
  spots = [(right.x + 2.0, middle(right).1), (left.x + left.width - 2.0, middle(right).1)]
  expect spots[0].0 - spots[1].0 < spot_radius
  for spot in spots { press_spot(tab, :finger, spot) }
  expect lamp_hook(tab) == "1"
}
