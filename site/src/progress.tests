import test_tabs { css, wait }
import ./player {
  best_shown, choose_lesson, choose_room, follow_hints, give_scores, moves, open_game,
  open_still_game, play, result, room_button, set_tab, stars_won, title_shown,
}

with test_tabs

test "a better win replaces the best score, and a worse one doesn't" {
  tab = open_game()
  play(tab, [2, 3, 2, 3, 2, 1])
  expect stars_won(tab) == "2 of 3 stars" and best_shown(tab) == "4"
  expect result(tab) == "You took 4 moves, and par is 2."
  tab.click("Play again")
  play(tab, [2, 1])
  expect stars_won(tab) == "3 of 3 stars" and best_shown(tab) == "2"
  tab.click("Play again")
  play(tab, [2, 3, 2, 3, 2, 3, 2, 3, 2, 1])
  expect stars_won(tab) == "1 of 3 stars" and best_shown(tab) == "2"
}

test "the timetable has each lesson's stars and their total, after a reload too" {
  tab = open_game()
  play(tab, [2, 3, 2, 3, 2, 1])
  choose_lesson(tab, "Three’s a Crowd")
  expect tab.texts(css("aside hgroup p")) == ["Tuesday · Lesson 4 of 15"]
  play(tab, [3, 1, 4])
  tab.reload()
  expect title_shown(tab) == "Three’s a Crowd" and moves(tab) == "0" and best_shown(tab) == "3"
  tab.click("Timetable")
  expect tab.texts(css("dialog header p")) == ["5 of 45 stars"]
  expect tab.texts(css("[aria-label=Tuesday] button"))
    == ["Three’s a Crowd Par 3", "Excused Par 3", "Double Maths Par 4"]
  expect tab.count(css("[aria-label=Monday] .earned")) == 2
  expect tab.count(css("[aria-label=Tuesday] .earned")) == 3
}

test "a lost lesson earns nothing, even with its truants out" {
  tab = open_game()
  choose_lesson(tab, "Fire Drill")
  play(tab, [5])
  expect tab.is_visible("Caught!") and best_shown(tab) == "–"
}

test "a save that can't be read, or names no lesson, opens the first" {
  tab = open_game()
  tab.store(:local, "shadows-skip-class", each("nonsense", `{"best":{},"last_opened":"Latin"}`))
  tab.reload()
  wait(400ms)
  expect title_shown(tab) == "Registration"
}

test "two tabs keep each other's wins, and their own lessons" {
  (first, second) = (open_game(), open_game())
  choose_lesson(second, "Passing Notes")
  play(second, [3, 1, 4])
  play(first, [2, 1])
  expect title_shown(first) == "Registration"
  second.click("Timetable")
  expect second.texts(css("dialog header p")) == ["6 of 45 stars"]
}

test "a room has its own best and stars, beside the scores that were saved before there were rooms" {
  tab = open_still_game()
  tab.store(
    :local,
    "shadows-skip-class",
    `{"best":{"Registration":2},"last_opened":"Registration"}`,
  )
  tab.reload()
  choose_room(tab, "Easy", 1)
  follow_hints(tab, 3)
  tab.click("Timetable")
  expect tab.texts(css("dialog header p")) == ["3 of 45 stars"]
  expect tab.texts(css("[role=tab]"))
    == ["Easy 3 of 300 stars", "Medium 0 of 300 stars", "Hard 0 of 300 stars"]
  expect tab.name_of(room_button(1)) == "Easy 1 3 of 3 stars"
    and tab.count(css(".room .earned")) == 3
  tab.click(set_tab("Medium"))
  expect tab.name_of(room_button(1)) == "Medium 1 0 of 3 stars"
  tab.click(room_button(1))
  expect title_shown(tab) == "Medium 1" and best_shown(tab) == "–"
  choose_lesson(tab, "Registration")
  expect best_shown(tab) == "2"
  choose_room(tab, "Easy", 1)
  tab.visit("/")
  expect title_shown(tab) == "Easy 1" and best_shown(tab) == "3" and moves(tab) == "0"
}

// Their pars are 5, 5 and 7.
test "a room's stars go by its own par, and add up in its own set" {
  tab = open_still_game()
  give_scores(tab, [("Medium 1", 7), ("Medium 12", 8), ("Medium 100", 7)], "Medium 1")
  tab.click("Timetable")
  expect [1, 12, 100].map(it => tab.name_of(room_button(it)))
    == ["Medium 1 2 of 3 stars", "Medium 12 1 of 3 stars", "Medium 100 3 of 3 stars"]
  expect tab.texts(css("dialog header p, [role=tab] small"))
    == ["0 of 45 stars", "0 of 300 stars", "6 of 300 stars", "0 of 300 stars"]
}

test "wins in two tabs, in a room and in a lesson, change just those two scores" {
  first = open_still_game()
  give_scores(first, [("Drama", 7), ("Easy 10", 4), ("Hard 1", 9)], "Registration")
  second = open_still_game()
  choose_room(second, "Easy", 1)
  follow_hints(second, 2)
  follow_hints(first, 2)
  follow_hints(second, 1)
  expect first.stored(:local, "shadows-skip-class")
    == `{"best":{"Drama":7,"Easy 10":4,"Hard 1":9,"Registration":2,"Easy 1":3},"last_opened":"Easy 1"}`
  expect title_shown(first) == "Registration"
}
