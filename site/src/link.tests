import test_tabs { css }
import ./player {
  caption, choose_lesson, choose_room, follow_hints, give_scores, load_puzzle, moves,
  open_still_game, outlast_double_press, title_shown,
}

with test_tabs

const broken = "That link doesn’t lead to any homework."

test "the address names the room that's open, and none while a lesson is" {
  tab = open_still_game()
  expect tab.address() == "/"
  choose_room(tab, "Easy", 100)
  expect tab.address() == "/?homework=easy-100"
  follow_hints(tab, 4)
  outlast_double_press()
  tab.press("enter")
  tab.press("1")
  expect tab.address() == "/?homework=easy-1" and moves(tab) == "1"
  choose_lesson(tab, "Drama")
  expect tab.address() == "/"
  tab.reload()
  expect title_shown(tab) == "Drama"
}

test "a link opens its room at the start, and the plain address then reopens that" {
  tab = open_still_game()
  load_puzzle(tab, each("Drama", "Easy 5"))
  tab.visit("/?homework=hard-37")
  expect title_shown(tab) == "Hard 37" and caption(tab).starts_with("Point at a hook")
  tab.press("1")
  tab.visit("/?homework=hard-37")
  expect moves(tab) == "0" and tab.is_disabled("Undo")
  tab.visit("/")
  expect title_shown(tab) == "Hard 37" and tab.address() == "/?homework=hard-37"
}

test "a link that leads nowhere opens what was open last, says so, and changes nothing saved" {
  set_time_limit(120s)
  (last, address) = each(("Drama", "/"), ("Easy 5", "/?homework=easy-5"))
  tab = open_still_game()
  give_scores(tab, [("Drama", 7), ("Hard 7", 9)], last)
  saved = tab.stored(:local, "shadows-skip-class")
  for name in ["hard-0", "hard-101", "hard-07", "Hard-7", "hard-7x", "tricky-7", "", "%ff"] {
    tab.visit("/?homework={name}")
    expect title_shown(tab) == last and caption(tab) == broken and tab.address() == address
    expect tab.stored(:local, "shadows-skip-class") == saved
  }

  tab.reload()
  expect caption(tab) != broken
}

test "a link still works with what other sites add to it, and a lesson's address is left alone" {
  tab = open_still_game()
  tab.visit("/?from=chat")
  expect tab.address() == "/?from=chat" and caption(tab) != broken
  tab.visit("/?from=chat&homework=medium-12&id=7#top")
  expect title_shown(tab) == "Medium 12" and tab.address() == "/?homework=medium-12"
}

test "the address keeps the page's own path" {
  tab = open_still_game()
  tab.visit("/index.html?homework=easy-7")
  choose_room(tab, "Hard", 1)
  expect tab.address() == "/index.html?homework=hard-1"
  choose_lesson(tab, "Drama")
  expect tab.address() == "/index.html"
}

test "choosing rooms leaves no trail for Back to go through" {
  tab = open_still_game()
  tab.visit("/?homework=easy-7")
  tab.visit("/?homework=easy-8")
  choose_room(tab, "Hard", 1)
  choose_room(tab, "Hard", 2)
  tab.back()
  expect title_shown(tab) == "Easy 7" and tab.address() == "/?homework=easy-7"
}

test "a link opens its room even if nothing can be saved, or another tab moves on" {
  (tab, other) = (open_still_game(), open_still_game())
  tab.set_storage_full(each(true, false))
  tab.visit("/?homework=medium-12")
  choose_lesson(other, "Drama")
  expect title_shown(tab) == "Medium 12" and tab.address() == "/?homework=medium-12"
  expect tab.count(css(".hook")) == 5 and other.address() == "/"
}
