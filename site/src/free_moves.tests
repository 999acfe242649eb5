// Free moves, on the page. tally.tests checks the counting itself, in every lesson and room.
import test_tabs { BrowserTab }
import ./player {
  best_shown, caption, choose_lesson, choose_room, give_scores, moves, open_still_game, play,
  result, stars_won,
}

with test_tabs

const it_counts = "It counts, because par includes it."

// What Moves reads after each of these hooks.
fn counts(tab: BrowserTab, hooks: [Int]) -> List<Text> {
  hooks.map(hook => {
    tab.click("Hook {hook}")
    moves(tab)
  })
}

test "a move that does nothing is free, as its preview and its caption say" {
  tab = open_still_game()
  choose_lesson(tab, "Fire Drill")
  tab.hover("Hook 2")
  expect caption(tab) == "If you hang it on hook 2: No shadows meet. It’s a free move."
  play(tab, [2])
  expect caption(tab) == "No shadows meet. It’s a free move." and moves(tab) == "0"
  expect tab.is_enabled("Undo") and tab.is_enabled("Restart")
}

test "a win in par has three stars, even after a free move" {
  tab = open_still_game()
  choose_lesson(tab, "Fire Drill")
  expect counts(tab, [2, 1, 4, 1, 4, 1, 5]) == ["0", "1", "2", "3", "4", "5", "6"]
  expect result(tab) == "You took 6 moves, and par is 6." and stars_won(tab) == "3 of 3 stars"
}

test "a best score from before moves were free is kept, until the same hooks beat it" {
  tab = open_still_game()
  give_scores(tab, [("Registration", 3)], "Registration")
  expect best_shown(tab) == "3"
  expect counts(tab, [2, 3, 1]) == ["1", "1", "2"]
  expect stars_won(tab) == "3 of 3 stars" and best_shown(tab) == "2"
}

test "a crowd is free" {
  tab = open_still_game()
  choose_room(tab, "Easy", 8)
  expect counts(tab, [1]) == ["0"]
  expect caption(tab) == "Ben, Finn and Hana are too crowded to swap. It’s a free move."
  expect counts(tab, [2]) == ["1"]
}

test "a crowd isn't free if a pair swaps beside it" {
  tab = open_still_game()
  choose_lesson(tab, "Three’s a Crowd")
  expect counts(tab, [1]) == ["1"]
  expect caption(tab) == "Hana and Cleo swap shadows. Ada, Gus and Ms Owl are too crowded to swap."
}

test "an idle move that par counts on isn't free, and says why" {
  tab = open_still_game()
  choose_lesson(tab, "Assembly")
  play(tab, [2, 5])
  tab.hover("Hook 4")
  expect caption(tab) == "If you hang it on hook 4: No shadows meet. {it_counts}"
  expect counts(tab, [4]) == ["3"] and caption(tab) == "No shadows meet. {it_counts}"
  play(tab, [5, 2, 5, 3, 1])
  expect result(tab) == "You took 8 moves, and par is 8."
}

test "a room is won in par through a move that counts though no shadows meet" {
  tab = open_still_game()
  choose_room(tab, "Medium", 38)
  play(tab, [1])
  tab.hover("Hook 2")
  expect caption(tab) == "If you hang it on hook 2: No shadows meet. {it_counts}"
  expect counts(tab, [2]) == ["2"] and caption(tab) == "No shadows meet. {it_counts}"
  play(tab, [1, 5, 3, 4])
  expect result(tab) == "You took 6 moves, and par is 6." and stars_won(tab) == "3 of 3 stars"
}

test "a crowd that par counts on says so too" {
  tab = open_still_game()
  choose_room(tab, "Medium", 42)
  expect counts(tab, [3, 4]) == ["1", "2"]
  expect caption(tab) == "Gus, Hana and Elif are too crowded to swap. {it_counts}"
}
