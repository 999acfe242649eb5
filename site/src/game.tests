import random
import test_tabs { BrowserTab, css, wait }
import ./model { Position }
import ./player {
  caption, choose_lesson, moves, open_game, open_still_game, play, register, result,
}
import ./room { Role, Room }

with test_tabs

const dead_end = "There’s no way to win from here."

fn hinted(tab: BrowserTab) -> List<Text> { tab.texts(css(".hinted")) }

test "a hint names the next hook from where the player is, and goes with the next move" {
  tab = open_game()
  tab.click("Hint")
  expect caption(tab) == "Try hook 2. You can win in 2 more moves." and hinted(tab) == ["2"]
  play(tab, [2])
  expect hinted(tab) == []
  tab.click("Hint")
  expect caption(tab) == "Try hook 1. You can win in 1 more move." and moves(tab) == "1"
  play(tab, [1])
  expect tab.is_disabled("Hint") and not tab.is_visible(dead_end)
}

test "following the hints wins each lesson in par" {
  set_time_limit(120s)
  day = each(0..lessons.days.size)
  tab = open_game()
  tab.set_frame_rate(1)
  for each_lesson in lessons.all[day * lessons.per_day..(day + 1) * lessons.per_day] {
    choose_lesson(tab, each_lesson.title)
    for _ in 0..each_lesson.par {
      tab.click("Hint")
      tab.click(css(".hinted"))
    }

    wait(4s)
    expect result(tab) == "You took {each_lesson.par} moves, and par is {each_lesson.par}."
  }
}

// Hook 1 lets out the shadow of Ben, whose desk is the only one that reaches the door.
test "a dead end is pointed out, and Rewind goes back to just before it" {
  tab = open_game()
  play(tab, [2, 3, 2])
  expect not tab.is_visible(dead_end)
  play(tab, [1, 2, 3])
  expect tab.is_visible(dead_end) and tab.is_disabled("Hint")
  tab.click("Rewind")
  expect moves(tab) == "3" and not tab.is_visible(dead_end) and tab.is_enabled("Hint")
}

test "a win that's further off than any par is no dead end" {
  tab = open_game()
  choose_lesson(tab, "The Last Bell")
  play(tab, [1, 3, 1])
  expect not tab.is_visible(dead_end)
  tab.click("Hint")
  expect caption(tab).ends_with("You can win in 12 more moves.")
}

// The history used to stop at 1,000, which left Rewind in the dead end and Restart disabled. This
// skips the page, where so many moves take over a minute.
test "every move of a very long game can be taken back" {
  var past = empty_history(), now = Class(lessons.all[0].room)
  for hook in [0] + List.filled_by(3000, i => 1 + i % 2) {
    past.record(now)
    now = now.after_move(hook) else panic("the move was refused")
  }

  while past.can_undo() { past.undo(edit now) }
  expect now.moves == 0
}

// What the page should say, given the positions from the lesson's start until now.
fn expect_board(tab: BrowserTab, room: Room, path: [Position], can_win: Bool) {
  now = path[path.size - 1]
  expect moves(tab) == "{path.size - 1}"
  expect tab.texts(css(".hook[aria-pressed=true]")) == ["{now.lamp + 1}"]
  expect tab.is_visible(dead_end) == not (can_win or now.is_lost())
  expect tab.is_visible("Class dismissed!") == now.is_won()
  expect tab.is_visible("Caught!") == now.is_lost()

  whereabouts = match now.held.find(Role.teacher) {
    none => "outside"
    some(desk) if room.seats[desk].role == :teacher => "at its own desk"
    some(desk) => "with {room.seats[desk].person.title}"
  }

  expect register(tab).has("Keep Ms Owl’s inside It’s {whereabouts}.")
}

type Step = hang | blunder | follow_hint | undo | rewind | restart

// Hints are the commonest, so that some games are won.
const steps: List<Step> = Step.all + [Step.hang, :follow_hint, :follow_hint, :follow_hint, :rewind]

test "moves, hints, Undo, Rewind and Restart in any order agree with the plain model" {
  set_time_limit(120s)

  // Each of these lessons has dead ends, and ways to lose.
  number = each(1, 5, 6)
  (room, tab) = (lessons.all[number].room, open_still_game())
  choose_lesson(tab, lessons.all[number].title)
  fewest = model.moves_to_win(room)
  var path: List<Position> = [model.opening(room)], best: Int? = none
  var dice = random.new(u64(number)), taken = Set<Step>()
  for _ in 0..100 {
    now = copy path[path.size - 1]
    step = steps[dice.below(steps.size)]
    match step {
      :hang => {
        hook = dice.below(room.hooks.size)
        tab.press("{hook + 1}")
        if now.after(room, hook) is some(next) { path.push(next) }
      }
      :blunder => {
        options =
          List.filled_by(room.hooks.size, hook => now.after(room, hook)).filter_map(it => it)
        next = options.first_where(it => not fewest.has(it) and not it.is_lost()) else continue
        tab.press("{next.lamp + 1}")
        path.push(next)
      }
      :follow_hint => {
        left = fewest.get(now) else 0
        if left == 0 { continue }
        tab.press("h")
        hook = hinted(tab).join("").to_int() else panic("no hook is hinted")
        expect caption(tab).starts_with("Try hook {hook}. You can win in {left} more move")
        tab.press("{hook}")
        path.push(now.after(room, hook - 1) else panic("the hinted move is refused"))
        expect fewest.get(path[path.size - 1]) == left - 1
      }
      :undo => {
        tab.press("z")
        path.truncate(max(1, path.size - 1))
      }
      :rewind => {
        if fewest.has(now) or now.is_lost() { continue }
        tab.click("Rewind")
        while not fewest.has(path[path.size - 1]) { path.truncate(path.size - 1) }
      }
      :restart => {
        tab.press("r")
        path.truncate(1)
      }
    }

    taken.add(step)
    if path[path.size - 1].is_won() { best = min(path.size - 1, best else path.size) }
    expect_board(tab, room, path, fewest.has(path[path.size - 1]))
    expect tab.texts(css("aside dd"))[2] == (best.map(it => "{it}") else "–")
  }

  expect taken.size == Step.all.size and best is not none
}
