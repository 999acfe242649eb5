// Undo and Restart, on the page. dead_ends.tests has Rewind.
import test_tabs { css }
import ./pixels { picture }
import ./player {
  best_shown, caption, choose_lesson, choose_room, follow_hints, hinted, lamp_hook, moves,
  open_game, open_still_game, outlast_double_press, play, register, result, settle, title_shown,
}

with test_tabs

const restarted = "Back to the start. Undo takes that back."

test "Undo takes back one move at a time, and Restart takes back them all" {
  tab = open_game()
  play(tab, [2, 3])
  tab.click("Undo")
  expect moves(tab) == "1" and caption(tab) == "The lamp is back on hook 2."
  expect register(tab)[1] == "Free Hana’s shadow It’s with Ben."
  tab.click("Restart")
  expect moves(tab) == "0" and register(tab)[1] == "Free Hana’s shadow It’s at its own desk."
  expect tab.is_enabled("Undo") and tab.is_disabled("Restart")
}

test "Undo takes back a slip onto R, however often it was pressed" {
  tab = open_still_game()
  choose_lesson(tab, "Drama")
  for key in ["2", "5", "2", "r"] { tab.press(key) }
  expect moves(tab) == "0" and lamp_hook(tab) == "4" and caption(tab) == restarted
  expect tab.is_enabled("Undo") and tab.is_disabled("Restart")
  for key in ["r", "z"] { tab.press(key) }
  expect moves(tab) == "3" and lamp_hook(tab) == "2"
  expect register(tab) == [
    "Free Ada’s shadow It’s with Gus.",
    "Free Gus’s shadow It’s with Ada.",
    "Keep Ms Owl’s inside It’s with Finn.",
  ]

  // From hook 2, a shadow from Ms Owl's desk would reach to 869.6, past Dev's, which ends at 863.2.
  settle()
  expect picture(tab).shade_at(866.5) == :bare
  play(tab, [5, 1, 3])
  expect result(tab) == "You took 6 moves, and par is 6."
}

test "in a room, Undo takes back a Restart, and choosing that room only closes the timetable" {
  tab = open_still_game()
  choose_room(tab, "Medium", 12)
  follow_hints(tab, 2)
  before = (lamp_hook(tab), register(tab))
  tab.press("r")
  expect (lamp_hook(tab), register(tab)) != before
  tab.press("z")
  expect moves(tab) == "2" and (lamp_hook(tab), register(tab)) == before
  choose_room(tab, "Medium", 12)
  expect moves(tab) == "2" and (lamp_hook(tab), register(tab)) == before
  expect tab.count(css("dialog")) == 0
}

test "Undo goes back through moves and Restarts, one at a time" {
  tab = open_still_game()
  choose_lesson(tab, "Drama")
  play(tab, [2, 5])
  tab.click("Restart")
  expect caption(tab) == restarted
  play(tab, [2])
  for count in ["0", "2", "1", "0"] {
    tab.click("Undo")
    expect moves(tab) == count
  }

  expect tab.is_disabled("Undo")
}

test "Undo takes back Start over, and the lesson is lost again" {
  tab = open_still_game()
  choose_lesson(tab, "Teacher’s Pet")
  play(tab, [1])
  tab.click("Start over")
  expect caption(tab) == restarted and not tab.is_visible("Caught!")
  tab.click("Undo")
  expect tab.is_visible("Caught!") and moves(tab) == "1"
  outlast_double_press()
  tab.click("Take that move back")
  expect moves(tab) == "0" and lamp_hook(tab) == "3" and tab.is_disabled("Undo")
}

test "Undo takes back Play again, and neither changes the best score" {
  tab = open_still_game()
  play(tab, [2, 1])
  expect best_shown(tab) == "2"
  tab.click("Play again")
  expect caption(tab) == restarted and result(tab) == "" and best_shown(tab) == "2"
  tab.click("Undo")
  expect result(tab) == "You took 2 moves, and par is 2." and best_shown(tab) == "2"
  outlast_double_press()
  tab.click("Next lesson")
  expect tab.is_disabled("Undo")
}

test "Enter on Undo goes on undoing, past a result card that it brings back" {
  tab = open_still_game()
  for key in ["2", "1", "r"] { tab.press(key) }
  tab.press_in("Undo", "enter")
  expect tab.is_visible("Next lesson")
  outlast_double_press()
  tab.press("enter")
  expect title_shown(tab) == "Registration" and moves(tab) == "1"
}

test "before the lamp has been hung, R leaves even a hint alone" {
  tab = open_still_game()
  for key in ["h", "r"] { tab.press(key) }
  expect hinted(tab) == ["2"] and caption(tab).starts_with("Try hook 2.")
  expect tab.is_disabled("Undo")
}

test "a reload or another lesson leaves no Restart to undo" {
  tab = open_still_game()
  for key in ["2", "r"] { tab.press(key) }
  if each(true, false) { tab.reload() } else { choose_lesson(tab, "Drama") }
  expect tab.is_disabled("Undo") and caption(tab).starts_with("Point at a hook")
}

test "Undo takes back a free move as one step" {
  tab = open_still_game()
  play(tab, [2, 3])
  tab.click("Undo")
  expect lamp_hook(tab) == "2" and moves(tab) == "1"
  expect register(tab)[1] == "Free Hana’s shadow It’s with Ben."
  tab.click("Undo")
  expect lamp_hook(tab) == "3" and moves(tab) == "0"
  expect tab.is_disabled("Undo") and tab.is_disabled("Restart")
}

test "Restart works after a free move, and Undo takes it back" {
  tab = open_still_game()
  choose_lesson(tab, "Fire Drill")
  for key in ["2", "r"] { tab.press(key) }
  expect lamp_hook(tab) == "3" and tab.is_disabled("Restart")
  tab.press("z")
  expect lamp_hook(tab) == "2" and moves(tab) == "0"

  // The room looks just as it did at the start, but the lamp has been hung.
  tab.press("3")
  expect moves(tab) == "0" and tab.is_enabled("Restart")
}
