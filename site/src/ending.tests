import test_tabs { wait }
import ./player { choose_lesson, lesson_title, open_still_game, play, result }

with test_tabs

// On a phone that's held sideways, "Next lesson" comes up over the middle of this hook.
test "the tap that wins a lesson doesn't also skip its result" {
  tab = open_still_game()
  tab.resize(844, 390)
  choose_lesson(tab, "Drama")
  play(tab, [2, 5, 2, 5, 1])
  tab.finger_down("Hook 3", 19.0, 26.0)
  tab.finger_up()
  wait(1s)
  expect lesson_title(tab) == "Drama" and result(tab) == "You took 6 moves, and par is 6."
}
