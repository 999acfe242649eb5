// The page as a whole. Each rule has its tests elsewhere, and README.md says where.
import test_tabs { css }
import ./player { caption, moves, open_game, play, register, result, title_shown }

with test_tabs

// This is the example in README.md.
test "the first lesson is won by a swap and then the door" {
  tab = open_game()
  expect tab.texts(css("aside dl div")) == ["Moves 0", "Par 2", "Your best –"]
  play(tab, [2])
  expect caption(tab) == "Ben and Hana swap shadows."
  expect register(tab)
    == ["Keep Ms Owl’s inside It’s at its own desk.", "Free Hana’s shadow It’s with Ben."]
  play(tab, [1])
  expect caption(tab) == "A truant slips out from Ben’s desk."
  expect register(tab)[1] == "Free Hana’s shadow It’s outside."
  expect result(tab) == "You took 2 moves, and par is 2."
  expect tab.is_disabled("Hook 3")
  tab.click("Next lesson")
  expect title_shown(tab) == "Passing Notes" and moves(tab) == "0" and tab.is_disabled("Undo")
}

test "clicking and typing at random never breaks the page" {
  set_time_limit(120s)
  open_game().run_random_steps(80)
}
