// Choosing a hook, and choosing what to play.
import test_tabs { css }
import ./player {
  best_shown, choose_lesson, lamp_hook, moves, open_game, open_still_game, play, result,
}

with test_tabs

test "choosing the hook that has the lamp isn't a move" {
  tab = open_game()
  play(tab, [3])
  expect tab.is_disabled("Undo")
  play(tab, [2, 2])
  expect moves(tab) == "1" and tab.attribute("Hook 2", "aria-pressed") == "true"
}

test "choosing the lesson that's being played doesn't throw its moves away" {
  tab = open_game()
  play(tab, [2])
  choose_lesson(tab, "Registration")
  expect moves(tab) == "1" and tab.count(css("dialog")) == 0
}

test "choosing a lesson that has just been won or lost begins it afresh" {
  (title, hooks, best) = each(("Registration", [2, 1].list(), "2"), ("Fire Drill", [5], "–"))
  tab = open_still_game()
  choose_lesson(tab, title)
  play(tab, hooks)
  expect result(tab) != ""
  choose_lesson(tab, title)
  expect lamp_hook(tab) == "3" and moves(tab) == "0" and result(tab) == ""
  expect tab.is_disabled("Undo") and tab.is_disabled("Restart") and best_shown(tab) == best
}
