// The dead-end notice and Rewind, on the page. solver.tests checks the search behind them.
import test_tabs
import ./player {
  caption, choose_lesson, choose_room, dead_end, hinted, lamp_hook, moves, open_game,
  open_still_game, play, register,
}

with test_tabs

// Hook 1 lets out the shadow of Ben, whose desk is the only one that reaches the door.
test "a dead end is pointed out, and Rewind goes back to just before it" {
  tab = open_game()
  play(tab, [2, 3, 2])
  expect not tab.is_visible(dead_end)
  play(tab, [1, 2, 3])
  expect tab.is_visible(dead_end) and tab.is_disabled("Hint")
  tab.click("Rewind")
  expect moves(tab) == "2" and lamp_hook(tab) == "2"
  expect not tab.is_visible(dead_end) and tab.is_enabled("Hint")
}

test "in a dead end H does nothing, and Rewind says where the lamp has gone" {
  tab = open_still_game()
  choose_room(tab, "Easy", 3)
  play(tab, [2, 1, 2])
  expect moves(tab) == "3" and tab.is_visible(dead_end)
  tab.press("h")
  expect hinted(tab) == [] and caption(tab) == "Dev and Ms Owl swap shadows."
  tab.click("Rewind")
  expect not tab.is_visible(dead_end) and caption(tab) == "The lamp is back on hook 2."
  expect moves(tab) == "1" and register(tab).has("Keep Ms Owl’s inside It’s with Dev.")
}

test "a win that's further off than any par is no dead end" {
  tab = open_game()
  choose_lesson(tab, "The Last Bell")
  play(tab, [1, 3, 1])
  expect not tab.is_visible(dead_end)
  tab.click("Hint")
  expect caption(tab).ends_with("You can win in 11 more moves.")
}

test "a dead end comes back with its game, and Rewind stays in that game" {
  tab = open_still_game()
  for key in ["2", "r", "2", "3", "2", "1", "2", "r"] { tab.press(key) }
  expect not tab.is_visible(dead_end)
  tab.press("z")
  tab.click("Rewind")
  expect moves(tab) == "2" and lamp_hook(tab) == "2"
}

test "a free move leaves a dead end as it is, and Rewind goes back past it" {
  tab = open_still_game()
  play(tab, [1])
  expect moves(tab) == "1" and tab.is_visible(dead_end)
  expect caption(tab) == "An unmarked shadow slips out from Ben’s desk."
  play(tab, [2])
  expect moves(tab) == "1" and tab.is_visible(dead_end)
  tab.click("Rewind")
  expect lamp_hook(tab) == "3" and moves(tab) == "0"
}
