import test_tabs { css }
import ./player { open_game }

with test_tabs

test "How to play explains the homework" {
  tab = open_game()
  tab.click("How to play")
  expect tab.texts(css("dialog h3")) == ["Homework", "Keys"]
  expect tab.has_text(css("dialog"), "Today’s homework")
    and tab.has_text(css("dialog"), "Copy link")
}

test "How to play mentions free moves" {
  tab = open_game()
  tab.click("How to play")
  expect tab.has_text(css("dialog"), "A move is free if no shadow slips out and no pair swaps")
}
