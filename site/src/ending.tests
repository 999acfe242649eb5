import test_tabs { css }
import ./player {
  best_shown, caption, choose_lesson, choose_room, dead_end, follow_hints, give_scores, lamp_hook,
  moves, open_game, open_in_window, open_still_game, outlast_double_press, play, register, result,
  set_tab, title_shown, whole_set,
}

with test_tabs

test "Next room skips the rooms that are won, and goes round from 100 to 1" {
  tab = open_still_game()
  give_scores(tab, [("Easy 1", 3), ("Easy 2", 30), ("Medium 3", 5)], "Easy 100")
  follow_hints(tab, 4)
  expect tab.texts(css(".stage section h2, .stage section button"))
    == ["Class dismissed!", "Play again", "Next room"]
  outlast_double_press()
  tab.click("Next room")
  expect title_shown(tab) == "Easy 3" and tab.is_disabled("Undo")
}

test "the win that finishes a set leads to that set in the timetable" {
  (set, par) = each(("Easy", 3), ("Hard", 8))
  tab = open_in_window(360, 640)
  give_scores(tab, whole_set(set, 20).filter(it => it.0 != "{set} 40"), "{set} 40")
  follow_hints(tab, par)
  expect tab.texts(css(".stage section h2, .stage section button"))
    == ["Class dismissed!", "Play again", "See your homework"]
  outlast_double_press()
  tab.click("See your homework")
  expect tab.texts(css("[role=tab][aria-selected=true]")) == ["{set} 102 of 300 stars"]
  expect tab.is_focused(set_tab(set)) and 60.0 < tab.bounding_box(set_tab(set)).y < 320.0
}

test "a lost room has no hint and no dead end, and the card takes just the losing move back" {
  tab = open_still_game()
  choose_room(tab, "Easy", 13)
  play(tab, [3, 2])
  expect caption(tab) == "The teacher’s shadow slips out from Elif’s desk."
  expect tab.is_visible("Caught!") and moves(tab) == "2" and best_shown(tab) == "–"
  expect tab.is_disabled("Hint") and not tab.is_visible(dead_end)
  tab.click("Take that move back")
  expect lamp_hook(tab) == "3" and moves(tab) == "1"
  expect register(tab).has("Keep Ms Owl’s inside It’s with Elif.")
}

test "Next lesson opens the one that follows, even if that has been won" {
  tab = open_still_game()
  give_scores(tab, [("Passing Notes", 3)], "Registration")
  play(tab, [2, 1])
  tab.click("Next lesson")
  expect title_shown(tab) == "Passing Notes" and lamp_hook(tab) == "2"
  expect moves(tab) == "0" and best_shown(tab) == "3"
}

test "letting the teacher's shadow out loses, and the move can be taken back" {
  tab = open_game()
  play(tab, [2, 1])
  tab.click("Next lesson")
  play(tab, [3, 1, 4])
  tab.click("Next lesson")
  play(tab, [1])
  expect result(tab) == "Ms Owl’s shadow got out, and she noticed."
  expect not tab.is_visible("Next lesson")
  tab.click("Take that move back")
  expect moves(tab) == "0" and result(tab) == "" and tab.is_enabled("Hook 2")
}

test "the last lesson ends with the timetable" {
  tab = open_game()
  choose_lesson(tab, "The Last Bell")
  play(tab, [1, 4, 1, 4, 1, 2, 4, 1, 4, 2, 5])
  expect tab.is_visible("School’s out!") and not tab.is_visible("Next lesson")
  tab.click("See your week")
  expect tab.texts(css("dialog header p")) == ["3 of 45 stars"]
}
