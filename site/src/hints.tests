// Hints, on the page. tally.tests checks the routes behind them, from every position.
import test_tabs { css, wait }
import ./lessons
import ./player {
  caption, choose_lesson, choose_room, dead_end, follow_hints, hinted, moves, open_game,
  open_still_game, play, result,
}

with test_tabs

test "a hint names the next hook from where the player is, and goes with the next move" {
  tab = open_game()
  tab.click("Hint")
  expect caption(tab) == "Try hook 2. You can win in 2 more moves." and hinted(tab) == ["2"]
  play(tab, [2])
  expect hinted(tab) == []
  tab.click("Hint")
  expect caption(tab) == "Try hook 1. You can win in 1 more move." and moves(tab) == "1"
  play(tab, [1])
  expect tab.is_disabled("Hint") and not tab.is_visible(dead_end)
}

test "following the hints wins each lesson in par" {
  set_time_limit(120s)
  day = each(0..lessons.days.size)
  tab = open_game()
  tab.set_frame_rate(1)
  for lesson in lessons.all[day * lessons.per_day..(day + 1) * lessons.per_day] {
    choose_lesson(tab, lesson.title)
    follow_hints(tab, lesson.par)
    wait(4s)
    expect result(tab) == "You took {lesson.par} moves, and par is {lesson.par}."
  }
}

test "following the hints wins rooms 1, 37 and 100 of each set in par" {
  set_time_limit(120s)
  (set, pars) = each(("Easy", [3, 3, 4]), ("Medium", [5, 6, 7]), ("Hard", [8, 8, 10]))
  tab = open_still_game()
  for i, number in [1, 37, 100] {
    choose_room(tab, set, number)
    expect tab.texts(css("aside hgroup > *"))
      == ["Homework · Room {number} of 100", "{set} {number}"]
    follow_hints(tab, pars[i])
    expect result(tab) == "You took {pars[i]} moves, and par is {pars[i]}."
  }
}

// Hook 2 has swapped the truant back to Hana, and has to be left before it can swap again.
test "a hint may name a free move, and leaves it out of its count" {
  tab = open_still_game()
  play(tab, [2, 3, 2])
  tab.click("Hint")
  expect caption(tab) == "Try hook 3. You can win in 2 more moves." and moves(tab) == "2"
  follow_hints(tab, 3)
  expect result(tab) == "You took 4 moves, and par is 2."
}

test "a second hint is the same as the first, and Undo takes back the move and not the hints" {
  tab = open_still_game()
  choose_room(tab, "Easy", 2)
  play(tab, [4])
  for key in ["h", "h"] { tab.press(key) }
  expect caption(tab) == "Try hook 1. You can win in 2 more moves."
  expect hinted(tab) == ["1"] and moves(tab) == "1"
  tab.press("z")
  expect hinted(tab) == [] and caption(tab) == "The lamp is back on hook 1."
  expect moves(tab) == "0" and tab.is_disabled("Undo")
}
