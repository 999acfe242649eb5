import test_tabs { BrowserTab, css, wait }
import ./player { caption, choose_lesson, moves, open_game, play, result }

with test_tabs

const dead_end = "There’s no way to win from here."

fn hinted(tab: BrowserTab) -> List<Text> { tab.texts(css(".hinted")) }

test "a hint names the next hook from where the player is, and goes with the next move" {
  tab = open_game()
  tab.click("Hint")
  expect caption(tab) == "Try hook 2. You can win in 2 more moves." and hinted(tab) == ["2"]
  play(tab, [2])
  expect hinted(tab) == []
  tab.click("Hint")
  expect caption(tab) == "Try hook 1. You can win in 1 more move." and moves(tab) == "1"
  play(tab, [1])
  expect tab.is_disabled("Hint") and not tab.is_visible(dead_end)
}

test "following the hints wins each lesson in par" {
  set_time_limit(120s)
  tab = open_game()
  tab.set_frame_rate(1)
  for each_lesson in lessons.all {
    choose_lesson(tab, each_lesson.title)
    for _ in 0..each_lesson.par {
      tab.click("Hint")
      tab.click(css(".hinted"))
    }

    wait(4s)
    expect result(tab) == "You took {each_lesson.par} moves, and par is {each_lesson.par}."
  }
}

// Hook 1 lets out the shadow of Ben, whose desk is the only one that reaches the door.
test "a dead end is pointed out, and Rewind goes back to just before it" {
  tab = open_game()
  play(tab, [2, 3, 2])
  expect not tab.is_visible(dead_end)
  play(tab, [1, 2, 3])
  expect tab.is_visible(dead_end) and tab.is_disabled("Hint")
  tab.click("Rewind")
  expect moves(tab) == "3" and not tab.is_visible(dead_end) and tab.is_enabled("Hint")
}

test "a win that's further off than any par is no dead end" {
  tab = open_game()
  choose_lesson(tab, "The Last Bell")
  play(tab, [1, 3, 1])
  expect not tab.is_visible(dead_end)
  tab.click("Hint")
  expect caption(tab).ends_with("You can win in 12 more moves.")
}

// The history used to stop at 1,000, which left Rewind in the dead end and Restart disabled. This
// skips the page, where so many moves take over a minute.
test "every move of a very long game can be taken back" {
  var past = empty_history(), now = Class(lessons.all[0].room)
  for hook in [0] + List.filled_by(3000, i => 1 + i % 2) {
    past.record(now)
    now = now.after_move(hook) else panic("the move was refused")
  }

  while past.can_undo() { past.undo(edit now) }
  expect now.moves == 0
}
