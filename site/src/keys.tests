import test_tabs { css, role, wait }
import ./player { caption, lamp_hook, moves, open_game, title_shown }

with test_tabs

test "a lesson can be played by keys alone, on into the next" {
  tab = open_game()
  tab.press("h")
  expect caption(tab) == "Try hook 2. You can win in 2 more moves."
  for key in ["2", "1"] { tab.press(key) }
  wait(3s)
  tab.press("enter")
  expect title_shown(tab) == "Passing Notes"
  tab.press("4")
  expect moves(tab) == "1"
}

test "Z undoes, R restarts, and a number that has no hook does nothing" {
  tab = open_game()
  for key in ["z", "4", "2", "3", "2", "z"] { tab.press(key) }
  expect moves(tab) == "1" and lamp_hook(tab) == "3"
  tab.press("r")
  expect moves(tab) == "0"
}

test "the keys don't move the lamp once the lesson is over" {
  tab = open_game()
  for key in ["2", "1", "3", "h"] { tab.press(key) }
  expect moves(tab) == "2" and caption(tab) == "A truant slips out from Ben’s desk."
}

test "the help lists the keys, and they leave the game alone while it's open" {
  tab = open_game()
  tab.click("How to play")
  expect tab.has_text(css("dialog dl"), "Restart")
  tab.press("2")
  tab.press("escape")
  expect moves(tab) == "0" and not tab.is_visible(role(:dialog))
}
