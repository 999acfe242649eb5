import test_tabs { BoundingBox, BrowserTab, css, wait }
import ./helpers { puzzle_titled }
import ./model
import ./player {
  best_shown, caption, choose_lesson, choose_room, dead_end, follow_hints, give_scores, lamp_hook,
  lesson_title, moves, open_in_window, open_still_game, outlast_double_press, play, register,
  result, set_tab, whole_set,
}
import ./room { Room }

with test_tabs

// On a phone that's held sideways, "Next lesson" comes up over the middle of this hook.
test "the tap that wins a lesson doesn't also skip its result" {
  tab = open_in_window(844, 390)
  choose_lesson(tab, "Drama")
  play(tab, [2, 5, 2, 5, 1])
  tab.finger_down("Hook 3", 19.0, 26.0)
  tab.finger_up()
  outlast_double_press()
  expect lesson_title(tab) == "Drama" and result(tab) == "You took 6 moves, and par is 6."
}

// Scrolling down to a card under the picture would bring Undo to where the finger was.
test "the tap that wins a lesson in a squarish window doesn't also take the move back" {
  tab = open_in_window(680, 720)
  play(tab, [2])
  tab.finger_down("Hook 1", 30.0, 20.0)
  tab.finger_up()
  outlast_double_press()
  expect result(tab) == "You took 2 moves, and par is 2."
}

// Some moves for each way that a lesson can end: by a win or a loss, with the lamp on each hook.
fn ways_to_end(room: Room) -> List<List<Int>> {
  var routes = Map<(Bool, Int), List<Int>>()
  for position, route in model.every_position(room) {
    ending = (position.is_won(), position.lamp)
    if (position.is_won() or position.is_lost()) and not routes.has(ending) {
      routes[ending] = route
    }
  }

  routes.values()
}

// The middle of the part of `hook` that `cover` hides, measured from the hook's corner.
fn middle_under(cover: BoundingBox, hook: BoundingBox) -> (F64, F64)? {
  (left, right) = (max(cover.x, hook.x), min(cover.x + cover.width, hook.x + hook.width))
  (top, bottom) = (max(cover.y, hook.y), min(cover.y + cover.height, hook.y + hook.height))
  if right - left < 6.0 or bottom - top < 6.0 { return none }
  ((left + right) / 2.0 - hook.x, (top + bottom) / 2.0 - hook.y)
}

type Press = tap | double_tap | double_click

fn press_at(tab: BrowserTab, press: Press, hook: Str, x: F64, y: F64) {
  if press == :double_click {
    tab.point_at(hook, x, y)
    tab.double_click(hook)
    return
  }

  // The second tap is aimed at the stage, since the card has covered the hook by then.
  (stage, button) = (tab.bounding_box(css(".stage")), tab.bounding_box(hook))
  for _ in 0..(if press == :double_tap { 2 } else { 1 }) {
    tab.finger_down(css(".stage"), button.x + x - stage.x, button.y + y - stage.y)
    tab.finger_up()
    wait(150ms)
  }
}

// The card covers the most where the picture is small.
test "no tap or double click that ends a lesson also presses a button on the result's card" {
  set_time_limit(120s)
  (press, tab) = (each(Press.all), open_in_window(844, 390))
  var tried = Set<Text>()
  for title in ["Registration", "Geography", "Drama"] {
    lesson = puzzle_titled(title)
    choose_lesson(tab, title)
    for route in ways_to_end(lesson.room) {
      last = route[route.size - 1] + 1
      tab.press("r")
      for hook in route { tab.press("{hook + 1}") }
      outlast_double_press()
      (shown, hook) = (result(tab), tab.bounding_box("Hook {last}"))
      buttons = css(".stage section button")
      for i, button in tab.bounding_boxes(buttons) {
        (x, y) = middle_under(button, hook) else continue
        tab.press("z")
        press_at(tab, press, "Hook {last}", x, y)
        outlast_double_press()
        expect lesson_title(tab) == title and result(tab) == shown
        tried.add(tab.texts(buttons)[i])
      }
    }
  }

  // Between them, these lessons put each of the card's buttons over a hook that ends them.
  expect tried.size == 4
}

test "Next room skips the rooms that are won, and goes round from 100 to 1" {
  tab = open_still_game()
  give_scores(tab, [("Easy 1", 3), ("Easy 2", 30), ("Medium 3", 5)], "Easy 100")
  follow_hints(tab, 4)
  expect tab.texts(css(".stage section h2, .stage section button"))
    == ["Class dismissed!", "Play again", "Next room"]
  outlast_double_press()
  tab.click("Next room")
  expect lesson_title(tab) == "Easy 3" and tab.is_disabled("Undo")
}

test "the win that finishes a set leads to that set in the timetable" {
  (set, par) = each(("Easy", 3), ("Hard", 8))
  tab = open_in_window(360, 640)
  give_scores(tab, whole_set(set, 20).filter(it => it.0 != "{set} 40"), "{set} 40")
  follow_hints(tab, par)
  expect tab.texts(css(".stage section h2, .stage section button"))
    == ["Class dismissed!", "Play again", "See your homework"]
  outlast_double_press()
  tab.click("See your homework")
  expect tab.texts(css("[role=tab][aria-selected=true]")) == ["{set} 102 of 300 stars"]
  expect tab.is_focused(set_tab(set)) and 60.0 < tab.bounding_box(set_tab(set)).y < 320.0
}

test "a lost room has no hint and no dead end, and the card takes just the losing move back" {
  tab = open_still_game()
  choose_room(tab, "Easy", 13)
  play(tab, [3, 2])
  expect caption(tab) == "The teacher’s shadow slips out from Elif’s desk."
  expect tab.is_visible("Caught!") and moves(tab) == "2" and best_shown(tab) == "–"
  expect tab.is_disabled("Hint") and not tab.is_visible(dead_end)
  tab.click("Take that move back")
  expect lamp_hook(tab) == "3" and moves(tab) == "1"
  expect register(tab).has("Keep Ms Owl’s inside It’s with Elif.")
}

test "Next lesson opens the one that follows, even if that has been won" {
  tab = open_still_game()
  give_scores(tab, [("Passing Notes", 3)], "Registration")
  play(tab, [2, 1])
  tab.click("Next lesson")
  expect lesson_title(tab) == "Passing Notes" and lamp_hook(tab) == "2"
  expect moves(tab) == "0" and best_shown(tab) == "3"
}
