// How a move is acted out.
import test_tabs { wait }
import ./pixels { picture }
import ./player { open_game, play, result }

with test_tabs

test "the result waits for the truant to leave, and by then it's gone from the wall" {
  tab = open_game()
  play(tab, [2])
  tab.click("Hook 1")
  wait(400ms)
  expect result(tab) == ""
  wait(3s)
  expect result(tab) != ""
  for x in 20..840 by 40 { expect picture(tab).shade_at(F64(x)) != :truant }
}

test "a restart in the middle of a winning move leaves nothing of it behind" {
  tab = open_game()
  play(tab, [2])
  tab.click("Hook 1")
  wait(800ms)
  tab.click("Restart")
  wait(400ms)
  expect picture(tab).is_gold(693.0, 342.0)
  wait(3s)
  expect result(tab) == "" and picture(tab).has_shadow(:truant, 664.5, 720.4)
}

test "with reduced motion, a move shows at once" {
  tab = open_game()
  tab.set_reduced_motion(true)
  tab.click("Hook 2")
  tab.click("Hook 1")
  expect result(tab) != ""
}
