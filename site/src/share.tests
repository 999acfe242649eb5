import test_tabs { BrowserTab, css }
import ./helpers { puzzle_titled }
import ./pixels { picture }
import ./player {
  Device, caption, choose_lesson, choose_room, hinted, moves, open_on, open_still_game, register,
  settle, title_shown,
}

test "a copied link opens the same room in another browser, and the game goes on" with test_tabs {
  tab = open_still_game()
  expect not tab.is_visible("Copy link")
  choose_room(tab, "Hard", 37)
  for key in ["2", "h"] { tab.press(key) }
  before = (register(tab), hinted(tab))
  tab.click("Copy link")
  expect caption(tab) == "Link copied." and tab.count(css("textarea")) == 0
  expect moves(tab) == "1" and (register(tab), hinted(tab)) == before
  expect tab.copied() == "https://page.test/?homework=hard-37"

  friend = open_on(Device { browser: "friend" })
  choose_lesson(friend, "Drama")
  friend.visit("/?homework=hard-37")
  settle()
  expect title_shown(friend) == "Hard 37" and moves(friend) == "0"
  (room, shown) = (puzzle_titled("Hard 37").room, picture(friend))
  expect shown.has_door(850.0, 950.0) and shown.has_lamp(room.hooks[4])
  expect room.hooks.all(it => shown.has_stand(it))
  expect room.seats.all(it => shown.is_front_of(it, it.desk.x - 35))
  choose_lesson(friend, "Drama")
  friend.reload()
  expect title_shown(friend) == "Drama"
}

fn open_room(name: Str) -> BrowserTab {
  tab = open_still_game()
  tab.visit("/?homework={name}")
  tab
}

test "the caption says that the link is copied even if the pointer is resting on a hook"
    with test_tabs {
  tab = open_room("easy-1")
  tab.hover("Hook 1")
  tab.press_in("Copy link", "enter")
  expect caption(tab) == "Link copied."
}

test "on a small phone, Copy link and its caption are both on the first screen" with test_tabs {
  tab = open_room("medium-100")
  tab.resize(360, 640)
  button = tab.bounding_box("Copy link")
  expect button.y + button.height < 640.0 and not button.overlaps(tab.bounding_box(css("h2")))
}

type Refuser {}

Refuser is Copier {
  fn write(self, _text: Str) -> Copier.write { :refused }
}

test "if the browser refuses, the whole link is shown to copy by hand, until the room is left"
    with test_tabs, Copier = Refuser {} {
  tab = open_room("hard-37")
  tab.resize(360, 640)
  tab.press("2")
  tab.click("Copy link")
  expect caption(tab).starts_with("This browser wouldn’t copy the link.") and moves(tab) == "1"
  expect tab.value("Link to this room") == "https://page.test/?homework=hard-37"
  expect tab.is_focused("Link to this room")
    and not tab.overflows_horizontally(css("html, textarea"))
  choose_room(tab, "Hard", 38)
  expect tab.count(css("textarea")) == 0
}
