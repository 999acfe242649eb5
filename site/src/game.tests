import random
import test_tabs { BrowserTab, css, wait }
import ./helpers { puzzle_titled }
import ./model { Game, Scorer }
import ./pixels { picture }
import ./player {
  best_shown, caption, choose_lesson, choose_room, dead_end, follow_hints, give_scores, lamp_hook,
  lesson_title, moves, open_game, open_still_game, outlast_double_press, play, register, result,
  settle, stars_won,
}
import ./room { Role, Room }

with test_tabs

const it_counts = "It counts, because par includes it."
const restarted = "Back to the start. Undo takes that back."

fn hinted(tab: BrowserTab) -> List<Text> { tab.texts(css(".hinted")) }

test "a hint names the next hook from where the player is, and goes with the next move" {
  tab = open_game()
  tab.click("Hint")
  expect caption(tab) == "Try hook 2. You can win in 2 more moves." and hinted(tab) == ["2"]
  play(tab, [2])
  expect hinted(tab) == []
  tab.click("Hint")
  expect caption(tab) == "Try hook 1. You can win in 1 more move." and moves(tab) == "1"
  play(tab, [1])
  expect tab.is_disabled("Hint") and not tab.is_visible(dead_end)
}

test "following the hints wins each lesson in par" {
  set_time_limit(120s)
  day = each(0..lessons.days.size)
  tab = open_game()
  tab.set_frame_rate(1)
  for each_lesson in lessons.all[day * lessons.per_day..(day + 1) * lessons.per_day] {
    choose_lesson(tab, each_lesson.title)
    for _ in 0..each_lesson.par {
      tab.click("Hint")
      tab.click(css(".hinted"))
    }

    wait(4s)
    expect result(tab) == "You took {each_lesson.par} moves, and par is {each_lesson.par}."
  }
}

test "following the hints wins rooms 1, 37 and 100 of each set in par" {
  set_time_limit(120s)
  (set, pars) = each(("Easy", [3, 3, 4]), ("Medium", [5, 6, 7]), ("Hard", [8, 8, 10]))
  tab = open_still_game()
  for i, number in [1, 37, 100] {
    choose_room(tab, set, number)
    expect tab.texts(css("aside hgroup > *"))
      == ["Homework · Room {number} of 100", "{set} {number}"]
    follow_hints(tab, pars[i])
    expect result(tab) == "You took {pars[i]} moves, and par is {pars[i]}."
  }
}

// Hook 1 lets out the shadow of Ben, whose desk is the only one that reaches the door.
test "a dead end is pointed out, and Rewind goes back to just before it" {
  tab = open_game()
  play(tab, [2, 3, 2])
  expect not tab.is_visible(dead_end)
  play(tab, [1, 2, 3])
  expect tab.is_visible(dead_end) and tab.is_disabled("Hint")
  tab.click("Rewind")
  expect moves(tab) == "2" and lamp_hook(tab) == "2"
  expect not tab.is_visible(dead_end) and tab.is_enabled("Hint")
}

test "a win that's further off than any par is no dead end" {
  tab = open_game()
  choose_lesson(tab, "The Last Bell")
  play(tab, [1, 3, 1])
  expect not tab.is_visible(dead_end)
  tab.click("Hint")
  expect caption(tab).ends_with("You can win in 11 more moves.")
}

// Hook 2 has swapped the truant back to Hana, and has to be left before it can swap again.
test "a hint may name a free move, and leaves it out of its count" {
  tab = open_still_game()
  play(tab, [2, 3, 2])
  tab.click("Hint")
  expect caption(tab) == "Try hook 3. You can win in 2 more moves." and moves(tab) == "2"
  follow_hints(tab, 3)
  expect result(tab) == "You took 4 moves, and par is 2."
}

test "Undo takes back a slip onto R, however often it was pressed" {
  tab = open_still_game()
  choose_lesson(tab, "Drama")
  for key in ["2", "5", "2", "r"] { tab.press(key) }
  expect moves(tab) == "0" and lamp_hook(tab) == "4" and caption(tab) == restarted
  expect tab.is_enabled("Undo") and tab.is_disabled("Restart")
  for key in ["r", "z"] { tab.press(key) }
  expect moves(tab) == "3" and lamp_hook(tab) == "2"
  expect register(tab) == [
    "Free Ada’s shadow It’s with Gus.",
    "Free Gus’s shadow It’s with Ada.",
    "Keep Ms Owl’s inside It’s with Finn.",
  ]

  // From hook 2, a shadow from Ms Owl's desk would reach to 869.6, past Dev's, which ends at 863.2.
  settle()
  expect picture(tab).shade_at(866.5) == :bare
  play(tab, [5, 1, 3])
  expect result(tab) == "You took 6 moves, and par is 6."
}

test "in a room, Undo takes back a Restart, and choosing that room only closes the timetable" {
  tab = open_still_game()
  choose_room(tab, "Medium", 12)
  follow_hints(tab, 2)
  before = (lamp_hook(tab), register(tab))
  tab.press("r")
  expect (lamp_hook(tab), register(tab)) != before
  tab.press("z")
  expect moves(tab) == "2" and (lamp_hook(tab), register(tab)) == before
  choose_room(tab, "Medium", 12)
  expect moves(tab) == "2" and (lamp_hook(tab), register(tab)) == before
  expect tab.count(css("dialog")) == 0
}

test "Undo goes back through moves and Restarts, one at a time" {
  tab = open_still_game()
  choose_lesson(tab, "Drama")
  play(tab, [2, 5])
  tab.click("Restart")
  expect caption(tab) == restarted
  play(tab, [2])
  for count in ["0", "2", "1", "0"] {
    tab.click("Undo")
    expect moves(tab) == count
  }

  expect tab.is_disabled("Undo")
}

test "Undo takes back Start over, and the lesson is lost again" {
  tab = open_still_game()
  choose_lesson(tab, "Teacher’s Pet")
  play(tab, [1])
  tab.click("Start over")
  expect caption(tab) == restarted and not tab.is_visible("Caught!")
  tab.click("Undo")
  expect tab.is_visible("Caught!") and moves(tab) == "1"
  outlast_double_press()
  tab.click("Take that move back")
  expect moves(tab) == "0" and lamp_hook(tab) == "3" and tab.is_disabled("Undo")
}

test "Undo takes back Play again, and neither changes the best score" {
  tab = open_still_game()
  play(tab, [2, 1])
  expect best_shown(tab) == "2"
  tab.click("Play again")
  expect caption(tab) == restarted and result(tab) == "" and best_shown(tab) == "2"
  tab.click("Undo")
  expect result(tab) == "You took 2 moves, and par is 2." and best_shown(tab) == "2"
  outlast_double_press()
  tab.click("Next lesson")
  expect tab.is_disabled("Undo")
}

test "Enter on Undo goes on undoing, past a result card that it brings back" {
  tab = open_still_game()
  for key in ["2", "1", "r"] { tab.press(key) }
  tab.press_in("Undo", "enter")
  expect tab.is_visible("Next lesson")
  outlast_double_press()
  tab.press("enter")
  expect lesson_title(tab) == "Registration" and moves(tab) == "1"
}

test "a dead end comes back with its game, and Rewind stays in that game" {
  tab = open_still_game()
  for key in ["2", "r", "2", "3", "2", "1", "2", "r"] { tab.press(key) }
  expect not tab.is_visible(dead_end)
  tab.press("z")
  tab.click("Rewind")
  expect moves(tab) == "2" and lamp_hook(tab) == "2"
}

test "before the lamp has been hung, R leaves even a hint alone" {
  tab = open_still_game()
  for key in ["h", "r"] { tab.press(key) }
  expect hinted(tab) == ["2"] and caption(tab).starts_with("Try hook 2.")
  expect tab.is_disabled("Undo")
}

test "a reload or another lesson leaves no Restart to undo" {
  tab = open_still_game()
  for key in ["2", "r"] { tab.press(key) }
  if each(true, false) { tab.reload() } else { choose_lesson(tab, "Drama") }
  expect tab.is_disabled("Undo") and caption(tab).starts_with("Point at a hook")
}

// What Moves reads after each of these hooks.
fn counts(tab: BrowserTab, hooks: [Int]) -> List<Text> {
  hooks.map(hook => {
    tab.click("Hook {hook}")
    moves(tab)
  })
}

test "a move that does nothing is free, as its preview and its caption say" {
  tab = open_still_game()
  choose_lesson(tab, "Fire Drill")
  tab.hover("Hook 2")
  expect caption(tab) == "If you hang it on hook 2: No shadows meet. It’s a free move."
  play(tab, [2])
  expect caption(tab) == "No shadows meet. It’s a free move." and moves(tab) == "0"
  expect tab.is_enabled("Undo") and tab.is_enabled("Restart")
}

test "a win in par has three stars, even after a free move" {
  tab = open_still_game()
  choose_lesson(tab, "Fire Drill")
  expect counts(tab, [2, 1, 4, 1, 4, 1, 5]) == ["0", "1", "2", "3", "4", "5", "6"]
  expect result(tab) == "You took 6 moves, and par is 6." and stars_won(tab) == "3 of 3 stars"
}

test "a best score from before moves were free is kept, until the same hooks beat it" {
  tab = open_still_game()
  give_scores(tab, [("Registration", 3)], "Registration")
  expect best_shown(tab) == "3"
  expect counts(tab, [2, 3, 1]) == ["1", "1", "2"]
  expect stars_won(tab) == "3 of 3 stars" and best_shown(tab) == "2"
}

test "a crowd is free" {
  tab = open_still_game()
  choose_room(tab, "Easy", 8)
  expect counts(tab, [1]) == ["0"]
  expect caption(tab) == "Ben, Finn and Hana are too crowded to swap. It’s a free move."
  expect counts(tab, [2]) == ["1"]
}

test "a crowd isn't free if a pair swaps beside it" {
  tab = open_still_game()
  choose_lesson(tab, "Three’s a Crowd")
  expect counts(tab, [1]) == ["1"]
  expect caption(tab) == "Hana and Cleo swap shadows. Ada, Gus and Ms Owl are too crowded to swap."
}

test "Undo takes back a free move as one step" {
  tab = open_still_game()
  play(tab, [2, 3])
  tab.click("Undo")
  expect lamp_hook(tab) == "2" and moves(tab) == "1"
  expect register(tab)[1] == "Free Hana’s shadow It’s with Ben."
  tab.click("Undo")
  expect lamp_hook(tab) == "3" and moves(tab) == "0"
  expect tab.is_disabled("Undo") and tab.is_disabled("Restart")
}

test "Restart works after a free move, and Undo takes it back" {
  tab = open_still_game()
  choose_lesson(tab, "Fire Drill")
  for key in ["2", "r"] { tab.press(key) }
  expect lamp_hook(tab) == "3" and tab.is_disabled("Restart")
  tab.press("z")
  expect lamp_hook(tab) == "2" and moves(tab) == "0"

  // The room looks just as it did at the start, but the lamp has been hung.
  tab.press("3")
  expect moves(tab) == "0" and tab.is_enabled("Restart")
}

test "a free move leaves a dead end as it is, and Rewind goes back past it" {
  tab = open_still_game()
  expect counts(tab, [1]) == ["1"] and tab.is_visible(dead_end)
  expect caption(tab) == "An unmarked shadow slips out from Ben’s desk."
  expect counts(tab, [2]) == ["1"] and tab.is_visible(dead_end)
  tab.click("Rewind")
  expect lamp_hook(tab) == "3" and moves(tab) == "0"
}

test "an idle move that par counts on isn't free, and says why" {
  tab = open_still_game()
  choose_lesson(tab, "Assembly")
  play(tab, [2, 5])
  tab.hover("Hook 4")
  expect caption(tab) == "If you hang it on hook 4: No shadows meet. {it_counts}"
  expect counts(tab, [4]) == ["3"] and caption(tab) == "No shadows meet. {it_counts}"
  play(tab, [5, 2, 5, 3, 1])
  expect result(tab) == "You took 8 moves, and par is 8."
}

test "a room is won in par through a move that counts though no shadows meet" {
  tab = open_still_game()
  choose_room(tab, "Medium", 38)
  play(tab, [1])
  tab.hover("Hook 2")
  expect caption(tab) == "If you hang it on hook 2: No shadows meet. {it_counts}"
  expect counts(tab, [2]) == ["2"] and caption(tab) == "No shadows meet. {it_counts}"
  play(tab, [1, 5, 3, 4])
  expect result(tab) == "You took 6 moves, and par is 6." and stars_won(tab) == "3 of 3 stars"
}

test "a crowd that par counts on says so too" {
  tab = open_still_game()
  choose_room(tab, "Medium", 42)
  expect counts(tab, [3, 4]) == ["1", "2"]
  expect caption(tab) == "Gus, Hana and Elif are too crowded to swap. {it_counts}"
}

// What the page should say, given the games from the lesson's start until now.
fn expect_board(tab: BrowserTab, room: Room, path: [Game], can_win: Bool) {
  now = path[path.size - 1].position
  expect moves(tab) == "{path[path.size - 1].moves}"
  expect lamp_hook(tab) == "{now.lamp + 1}"
  expect tab.is_disabled("Restart") == (path.size == 1)
  expect tab.is_visible(dead_end) == not (can_win or now.is_lost())
  expect tab.is_visible("Class dismissed!") == now.is_won()
  expect tab.is_visible("Caught!") == now.is_lost()

  whereabouts = match now.held.find(Role.teacher) {
    none => "outside"
    some(desk) if room.seats[desk].role == :teacher => "at its own desk"
    some(desk) => "with {room.seats[desk].person.title}"
  }

  expect register(tab).has("Keep Ms Owl’s inside It’s {whereabouts}.")
}

type Step = hang | blunder | follow_hint | undo | rewind | restart

// Hints are the commonest, so that some games are won.
const steps: List<Step> = Step.all + [Step.hang, :follow_hint, :follow_hint, :follow_hint, :rewind]

test "moves, hints, Undo, Rewind and Restart in any order agree with the plain model" {
  set_time_limit(120s)

  // Each of these lessons has dead ends, and ways to lose.
  (title, seed) = each(("Passing Notes", 1), ("Double Maths", 5), ("Geography", 6))
  (room, par, tab) = (puzzle_titled(title).room, puzzle_titled(title).par, open_still_game())
  choose_lesson(tab, title)
  (scorer, fewest) = (Scorer(room, par), model.hangs_to_win(room))
  var path: List<Game> = [scorer.opening()], best: Int? = none

  // The paths that Restart has put aside, the latest last.
  var restarted_paths = List<List<Game>>(), restarts_undone = 0
  var dice = random.new(u64(seed)), taken = Set<Step>()
  for _ in 0..100 {
    now = copy path[path.size - 1]
    step = steps[dice.below(steps.size)]
    match step {
      :hang => {
        hook = dice.below(room.hooks.size)
        tab.press("{hook + 1}")
        if scorer.after(now, hook) is some(next) { path.push(next) }
      }
      :blunder => {
        options =
          List.filled_by(room.hooks.size, hook => scorer.after(now, hook)).filter_map(it => it)
        next = options.first_where(it => not fewest.has(it.position) and not it.position.is_lost())
          else continue
        tab.press("{next.position.lamp + 1}")
        path.push(next)
      }
      :follow_hint => {
        left = (scorer.best_win(now) else now.moves) - now.moves
        if left == 0 { continue }
        tab.press("h")
        hook = hinted(tab).join("").to_int() else panic("no hook is hinted")
        expect caption(tab).starts_with("Try hook {hook}. You can win in {left} more move")
        tab.press("{hook}")
        path.push(scorer.after(now, hook - 1) else panic("the hinted move is refused"))
        expect scorer.best_win(path[path.size - 1]) == now.moves + left
      }
      :undo => {
        tab.press("z")
        if path.size > 1 {
          path.truncate(path.size - 1)
        } else if restarted_paths.pop() is some(earlier) {
          path = earlier
          restarts_undone += 1
        }
      }
      :rewind => {
        if fewest.has(now.position) or now.position.is_lost() { continue }

        // Keys take no time here, so this would otherwise be a double click with the last Rewind.
        wait(500ms)
        tab.click("Rewind")
        while not fewest.has(path[path.size - 1].position) { path.truncate(path.size - 1) }
      }
      :restart => {
        tab.press("r")
        if path.size > 1 { restarted_paths.push(path) }
        path.truncate(1)
      }
    }

    taken.add(step)
    latest = path[path.size - 1]
    if latest.position.is_won() { best = min(latest.moves, best else latest.moves) }
    expect_board(tab, room, path, fewest.has(latest.position))
    expect tab.is_disabled("Undo") == (path.size == 1 and restarted_paths.is_empty())
    expect best_shown(tab) == (best.map(it => "{it}") else "–")
  }

  expect taken.size == Step.all.size and best is not none and restarts_undone > 0
}

test "in a dead end H does nothing, and Rewind says where the lamp has gone" {
  tab = open_still_game()
  choose_room(tab, "Easy", 3)
  play(tab, [2, 1, 2])
  expect moves(tab) == "3" and tab.is_visible(dead_end)
  tab.press("h")
  expect hinted(tab) == [] and caption(tab) == "Dev and Ms Owl swap shadows."
  tab.click("Rewind")
  expect not tab.is_visible(dead_end) and caption(tab) == "The lamp is back on hook 2."
  expect moves(tab) == "1" and register(tab).has("Keep Ms Owl’s inside It’s with Dev.")
}

test "choosing a lesson that has just been won or lost begins it afresh" {
  (title, hooks, best) = each(("Registration", [2, 1].list(), "2"), ("Fire Drill", [5], "–"))
  tab = open_still_game()
  choose_lesson(tab, title)
  play(tab, hooks)
  expect result(tab) != ""
  choose_lesson(tab, title)
  expect lamp_hook(tab) == "3" and moves(tab) == "0" and result(tab) == ""
  expect tab.is_disabled("Undo") and tab.is_disabled("Restart") and best_shown(tab) == best
}

test "a second hint is the same as the first, and Undo takes back the move and not the hints" {
  tab = open_still_game()
  choose_room(tab, "Easy", 2)
  play(tab, [4])
  for key in ["h", "h"] { tab.press(key) }
  expect caption(tab) == "Try hook 1. You can win in 2 more moves."
  expect hinted(tab) == ["1"] and moves(tab) == "1"
  tab.press("z")
  expect hinted(tab) == [] and caption(tab) == "The lamp is back on hook 1."
  expect moves(tab) == "0" and tab.is_disabled("Undo")
}
