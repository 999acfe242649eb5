// Double clicks and taps: on a button that goes away, and on a hook that a result card comes up
// over.
import test_tabs { BoundingBox, BrowserTab, css, wait }
import ./helpers { puzzle_titled }
import ./model
import ./player {
  choose_lesson, lamp_hook, load_puzzle, moves, open_in_window, open_still_game,
  outlast_double_press, play, result, title_shown,
}
import ./room { Room }

with test_tabs

type Pointer = mouse | finger

fn middle(box: BoundingBox) -> (F64, F64) { (box.x + box.width / 2.0, box.y + box.height / 2.0) }

fn middle_of(tab: BrowserTab, target: Str) -> (F64, F64) { middle(tab.bounding_box(target)) }

// A step needs a target. This is one that has all of the window, and the spot's place in it.
fn in_frontmost(tab: BrowserTab, spot: (F64, F64)) -> (Text, F64, F64) {
  target = css(if tab.count(css("dialog")) > 0 { "dialog" } else { "html" })
  box = tab.bounding_box(target)
  (target, spot.0 - box.x, spot.1 - box.y)
}

// Moves the mouse to this spot of the window, and gives the target that it's in.
fn point_at_spot(tab: BrowserTab, spot: (F64, F64)) -> Text {
  (target, x, y) = in_frontmost(tab, spot)
  tab.point_at(target, x, y)
  target
}

// Presses whatever is at this spot of the window.
fn press_spot(tab: BrowserTab, pointer: Pointer, spot: (F64, F64)) {
  if pointer == :mouse {
    _ = point_at_spot(tab, spot)
    tab.pointer_down()
    tab.pointer_up()
  } else {
    (target, x, y) = in_frontmost(tab, spot)
    tab.finger_down(target, x, y)
    tab.finger_up()
  }
}

fn press_twice(tab: BrowserTab, pointer: Pointer, spot: (F64, F64), gap: Duration = 120ms) {
  press_spot(tab, pointer, spot)
  wait(gap)
  press_spot(tab, pointer, spot)
}

// Hook 5 of Assembly, which loses it, is under this card's "Next lesson".
fn win_long_division() -> BrowserTab {
  tab = open_in_window(1366, 650)
  choose_lesson(tab, "Long Division")
  play(tab, [1, 3, 1, 2, 3, 1, 5])
  tab
}

test "a double click on Next lesson makes no move, and a later click on that spot does" {
  tab = win_long_division()
  spot = middle_of(tab, "Next lesson")
  press_twice(tab, :mouse, spot)
  expect title_shown(tab) == "Assembly" and lamp_hook(tab) == "4" and moves(tab) == "0"
  expect result(tab) == "" and tab.is_disabled("Undo")
  outlast_double_press()
  press_spot(tab, :mouse, spot)
  expect lamp_hook(tab) == "5" and moves(tab) == "1"
}

test "a double tap on a lost lesson's card makes no move" {
  tab = open_in_window(844, 390)
  choose_lesson(tab, "Fire Drill")
  for button in ["Take that move back", "Start over"] {
    outlast_double_press()
    tab.tap("Hook 5")
    outlast_double_press()
    press_twice(tab, :finger, middle_of(tab, button))
    expect lamp_hook(tab) == "3" and moves(tab) == "0"
  }
}

test "a double tap on a lesson in the timetable makes no move" {
  tab = open_in_window(390, 664)
  tab.tap("Timetable")
  outlast_double_press()
  press_twice(tab, :finger, middle_of(tab, css(".period", showing: "Three’s a Crowd")))
  expect title_shown(tab) == "Three’s a Crowd" and lamp_hook(tab) == "2" and moves(tab) == "0"
}

test "quick presses on two hooks both count, and so do two on Undo" {
  (pointer, tab) = (each(Pointer.all), open_still_game())
  choose_lesson(tab, "Fire Drill")
  outlast_double_press()
  for hook in ["Hook 1", "Hook 4"] {
    press_spot(tab, pointer, middle_of(tab, hook))
    wait(120ms)
  }

  expect moves(tab) == "2"
  press_twice(tab, pointer, middle_of(tab, "Undo"))
  expect lamp_hook(tab) == "3" and moves(tab) == "0"
}

// Each of these has buttons that are removed or covered as soon as they're pressed.
table Screen | title: Str      | keys: Str     | buttons: Str {
  start      | "Drama"         | ""            | ".school > header button:not([aria-pressed])"
  dead_end   | "Registration"  | "1"           | ".dead-end button"
  won        | "Long Division" | "1312315"     | ".stage section button"
  won_room   | "Easy 2"        | "413"         | ".stage section button"
  won_week   | "The Last Bell" | "14141241425" | ".stage section button"
  lost       | "Fire Drill"    | "5"           | ".stage section button"
  timetable  | "Drama"         | ""            | "dialog button:not([role=tab])"
  rooms      | "Hard 37"       | ""            | "dialog button:not([role=tab])"
  help       | "Drama"         | ""            | "dialog button"
}

fn go_to(tab: BrowserTab, screen: Screen) {
  load_puzzle(tab, screen.title)
  for key in screen.keys.chars { tab.press("{key}") }
  if screen is :timetable | :rooms { tab.click("Timetable") }
  if screen is :help { tab.click("How to play") }
  outlast_double_press()
}

fn has_spot(box: BoundingBox, spot: (F64, F64)) -> Bool {
  box.x < spot.0 < box.x + box.width and box.y < spot.1 < box.y + box.height
}

// The middle of each of the first two buttons, and of each hook that's under a button or a
// backdrop.
fn spots_to_try(tab: BrowserTab, screen: Screen, height: Int) -> List<(F64, F64)> {
  buttons = tab.bounding_boxes(css(screen.buttons))
  dialogs = if tab.count(css("dialog")) > 0 { tab.bounding_boxes(css("dialog")) } else { [] }
  over_hooks = tab.bounding_boxes(css(".hook")).map(middle).filter(spot => {
    buttons.any(it => has_spot(it, spot)) or dialogs.any(it => not has_spot(it, spot))
  })

  (buttons[..min(2, buttons.size)].map(middle) + over_hooks).filter(it => 0.0 < it.1 < F64(height))
}

test "a second press does nothing wherever the first took a button away, in any window" {
  set_time_limit(120s)
  (width, height, pointer) =
    each((1366, 650, Pointer.mouse), (844, 390, Pointer.finger), (390, 664, Pointer.finger))
  (screen, tab) = (each(Screen.all), open_in_window(width, height))
  go_to(tab, screen)
  for spot in spots_to_try(tab, screen, height) {
    go_to(tab, screen)
    before = tab.screen()
    press_spot(tab, pointer, spot)

    // No hand is quite steady.
    again = (spot.0 + 2.0, spot.1 - 2.0)
    if pointer == :mouse { _ = point_at_spot(tab, again) }
    wait(450ms)
    after = tab.screen()
    press_spot(tab, pointer, again)
    expect after != before and tab.screen() == after
  }
}

test "just after a button has gone, a press elsewhere works, and so do the keys" {
  tab = win_long_division()
  press_twice(tab, :mouse, middle_of(tab, "Next lesson"))
  tab.press_in("Hook 2", "enter")
  expect lamp_hook(tab) == "2"
  tab.press("z")
  expect lamp_hook(tab) == "4"
  press_spot(tab, :mouse, middle_of(tab, "Hook 3"))
  expect lamp_hook(tab) == "3"
}

test "a press that's dropped doesn't put off the next, once half a second has gone by" {
  tab = win_long_division()
  spot = middle_of(tab, "Next lesson")
  for _ in 0..3 {
    press_spot(tab, :mouse, spot)
    expect title_shown(tab) == "Assembly" and lamp_hook(tab) == "4"
    wait(170ms)
  }

  press_spot(tab, :mouse, spot)
  expect lamp_hook(tab) == "5"
}

test "quick taps on the near edges of two hooks both count" {
  tab = open_in_window(360, 640)
  choose_lesson(tab, "Fire Drill")
  outlast_double_press()
  (left, right) = (tab.bounding_box("Hook 1"), tab.bounding_box("Hook 2"))
  spots = [(right.x + 2.0, middle(right).1), (left.x + left.width - 2.0, middle(right).1)]
  expect spots[0].0 - spots[1].0 < spot_radius
  for spot in spots { press_spot(tab, :finger, spot) }
  expect lamp_hook(tab) == "1"
}

// On a phone that's held sideways, "Next lesson" comes up over the middle of this hook.
test "the tap that wins a lesson doesn't also skip its result" {
  tab = open_in_window(844, 390)
  choose_lesson(tab, "Drama")
  play(tab, [2, 5, 2, 5, 1])
  tab.finger_down("Hook 3", 19.0, 26.0)
  tab.finger_up()
  outlast_double_press()
  expect title_shown(tab) == "Drama" and result(tab) == "You took 6 moves, and par is 6."
}

// Scrolling down to a card under the picture would bring Undo to where the finger was.
test "the tap that wins a lesson in a squarish window doesn't also take the move back" {
  tab = open_in_window(680, 720)
  play(tab, [2])
  tab.finger_down("Hook 1", 30.0, 20.0)
  tab.finger_up()
  outlast_double_press()
  expect result(tab) == "You took 2 moves, and par is 2."
}

// A route for each way that a lesson can end: by a win or a loss, with the lamp on each hook.
fn ways_to_end(room: Room) -> List<List<Int>> {
  var routes = Map<(Bool, Int), List<Int>>()
  for position, route in model.every_position(room) {
    ending = (position.is_won(), position.lamp)
    if (position.is_won() or position.is_lost()) and not routes.has(ending) {
      routes[ending] = route
    }
  }

  routes.values()
}

// The middle of the part of `hook` that `cover` hides.
fn middle_under(cover: BoundingBox, hook: BoundingBox) -> (F64, F64)? {
  (left, right) = (max(cover.x, hook.x), min(cover.x + cover.width, hook.x + hook.width))
  (top, bottom) = (max(cover.y, hook.y), min(cover.y + cover.height, hook.y + hook.height))
  if right - left < 6.0 or bottom - top < 6.0 { return none }
  ((left + right) / 2.0, (top + bottom) / 2.0)
}

type Press = tap | double_tap | double_click

// The card covers the most where the picture is small.
test "no tap or double click that ends a lesson also presses a button on the result's card" {
  set_time_limit(120s)
  (press, tab) = (each(Press.all), open_in_window(844, 390))
  var tried = Set<Text>()
  for title in ["Registration", "Geography", "Drama"] {
    lesson = puzzle_titled(title)
    choose_lesson(tab, title)
    for route in ways_to_end(lesson.room) {
      last = route[route.size - 1] + 1
      tab.press("r")
      for hook in route { tab.press("{hook + 1}") }
      outlast_double_press()
      (shown, hook) = (result(tab), tab.bounding_box("Hook {last}"))
      buttons = css(".stage section button")
      for i, button in tab.bounding_boxes(buttons) {
        spot = middle_under(button, hook) else continue
        tab.press("z")
        match press {
          :tap => press_spot(tab, :finger, spot)
          :double_tap => press_twice(tab, :finger, spot, gap: 150ms)
          :double_click => tab.double_click(point_at_spot(tab, spot))
        }

        outlast_double_press()
        expect title_shown(tab) == title and result(tab) == shown
        tried.add(tab.texts(buttons)[i])
      }
    }
  }

  // Between them, these lessons put each of the card's buttons over a hook that ends them.
  expect tried.size == 4
}
