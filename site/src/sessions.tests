// Long, mixed sessions of play on the page, which are compared with the plain model at every step.
import random
import test_tabs { BrowserTab, wait }
import ./helpers { puzzle_titled }
import ./model { Game, Scorer }
import ./player {
  best_shown, caption, choose_lesson, dead_end, hinted, lamp_hook, moves, open_still_game, register,
}
import ./room { Role, Room }

with test_tabs

// What the page should say, given the games from the lesson's start until now.
fn expect_board(tab: BrowserTab, room: Room, path: [Game], can_win: Bool) {
  now = path[path.size - 1].position
  expect moves(tab) == "{path[path.size - 1].moves}"
  expect lamp_hook(tab) == "{now.lamp + 1}"
  expect tab.is_disabled("Restart") == (path.size == 1)
  expect tab.is_visible(dead_end) == not (can_win or now.is_lost())
  expect tab.is_visible("Class dismissed!") == now.is_won()
  expect tab.is_visible("Caught!") == now.is_lost()

  whereabouts = match now.held.find(Role.teacher) {
    none => "outside"
    some(desk) if room.seats[desk].role == :teacher => "at its own desk"
    some(desk) => "with {room.seats[desk].person.title}"
  }

  expect register(tab).has("Keep Ms Owl’s inside It’s {whereabouts}.")
}

type Step = hang | blunder | follow_hint | undo | rewind | restart

// Hints are the commonest, so that some games are won.
const steps: List<Step> = Step.all + [Step.hang, :follow_hint, :follow_hint, :follow_hint, :rewind]

test "moves, hints, Undo, Rewind and Restart in any order agree with the plain model" {
  set_time_limit(120s)

  // Each of these lessons has dead ends, and ways to lose.
  (title, seed) = each(("Passing Notes", 1), ("Double Maths", 5), ("Geography", 6))
  (room, par, tab) = (puzzle_titled(title).room, puzzle_titled(title).par, open_still_game())
  choose_lesson(tab, title)
  (scorer, fewest) = (Scorer(room, par), model.hangs_to_win(room))
  var path: List<Game> = [scorer.opening()], best: Int? = none

  // The paths that Restart has put aside, the latest last.
  var restarted_paths = List<List<Game>>(), restarts_undone = 0
  var dice = random.new(u64(seed)), taken = Set<Step>()
  for _ in 0..100 {
    now = copy path[path.size - 1]
    step = steps[dice.below(steps.size)]
    match step {
      :hang => {
        hook = dice.below(room.hooks.size)
        tab.press("{hook + 1}")
        if scorer.after(now, hook) is some(next) { path.push(next) }
      }
      :blunder => {
        options =
          List.filled_by(room.hooks.size, hook => scorer.after(now, hook)).filter_map(it => it)
        next = options.first_where(it => not fewest.has(it.position) and not it.position.is_lost())
          else continue
        tab.press("{next.position.lamp + 1}")
        path.push(next)
      }
      :follow_hint => {
        left = (scorer.best_win(now) else now.moves) - now.moves
        if left == 0 { continue }
        tab.press("h")
        hook = hinted(tab).join("").to_int() else panic("no hook is hinted")
        expect caption(tab).starts_with("Try hook {hook}. You can win in {left} more move")
        tab.press("{hook}")
        path.push(scorer.after(now, hook - 1) else panic("the hinted move is refused"))
        expect scorer.best_win(path[path.size - 1]) == now.moves + left
      }
      :undo => {
        tab.press("z")
        if path.size > 1 {
          path.truncate(path.size - 1)
        } else if restarted_paths.pop() is some(earlier) {
          path = earlier
          restarts_undone += 1
        }
      }
      :rewind => {
        if fewest.has(now.position) or now.position.is_lost() { continue }

        // Keys take no time here, so this would otherwise be a double click with the last Rewind.
        wait(500ms)
        tab.click("Rewind")
        while not fewest.has(path[path.size - 1].position) { path.truncate(path.size - 1) }
      }
      :restart => {
        tab.press("r")
        if path.size > 1 { restarted_paths.push(path) }
        path.truncate(1)
      }
    }

    taken.add(step)
    latest = path[path.size - 1]
    if latest.position.is_won() { best = min(latest.moves, best else latest.moves) }
    expect_board(tab, room, path, fewest.has(latest.position))
    expect tab.is_disabled("Undo") == (path.size == 1 and restarted_paths.is_empty())
    expect best_shown(tab) == (best.map(it => "{it}") else "–")
  }

  expect taken.size == Step.all.size and best is not none and restarts_undone > 0
}
