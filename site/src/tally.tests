import ./helpers { every_puzzle, puzzle_titled }
import ./model { Game, Scorer }

fn tallied(start: Tally, hooks: [Int]) -> Tally {
  var now = start
  for hook in hooks {
    now = now.after_move(hook) else panic("the move was refused")
  }

  now
}

// What Moves reads after each of these hooks, which are numbered as on the page.
fn counts(title: Str, hooks: [Int]) -> List<Int> {
  puzzle = puzzle_titled(title)
  start = Tally(puzzle.room, puzzle.par)
  List.filled_by(hooks.size, i => tallied(start, hooks[..i + 1].map(it => it - 1)).moves)
}

test "a move is free if no shadows meet, or they're only crowded" {
  expect counts("Registration", [2, 3, 1]) == [1, 1, 2]
  expect counts("Easy 8", [1, 2]) == [0, 1]
}

test "a swap counts beside a crowd, and so does the escape of an unmarked shadow" {
  expect counts("Three’s a Crowd", [1]) == [1]
  expect counts("Registration", [1, 2]) == [1, 1]
}

test "an idle move that par counts on is counted, but not for a player who's behind par" {
  expect counts("Assembly", [2, 5, 4, 5, 2, 5, 3, 1]) == [1, 2, 3, 4, 5, 6, 7, 8]
  expect counts("Medium 42", [3, 4, 5, 4]) == [1, 2, 2, 2]
  expect counts("Medium 42", [4, 3, 4]) == [0, 1, 2]
  expect counts("Medium 42", [3, 4, 3, 4, 3, 4]) == [1, 2, 3, 3, 4, 4]
}

test "the lowest count that wins each lesson and room is its par, by the plain model" {
  set_time_limit(120s)
  for it in every_puzzle().chunks(15).list()[each(0..21)] {
    scorer = Scorer(it.room, it.par)
    expect scorer.best_win(scorer.opening()) == it.par
  }
}

test "in every game up to par, each move is counted as it is in the plain model" {
  set_time_limit(120s)
  for it in every_puzzle().chunks(5).list()[each(0..63)] {
    scorer = Scorer(it.room, it.par)
    for game, hooks in scorer.games_from(scorer.opening(), it.par) {
      now = tallied(Tally(it.room, it.par), hooks)
      for hook in 0..it.room.hooks.size {
        expect now.after_move(hook)?.moves == scorer.after(game, hook)?.moves
      }
    }
  }
}

// Follows one hint after another to a win, each of which has to promise this count.
fn expect_hints_to_win(start: Tally, count: Int) {
  var now = start, was_free = false
  while now.outcome() == :playing {
    route = now.best_route() else panic("there's no hint")
    expect now.moves + route.cost == count
    next = tallied(now, route.hooks[..1])

    // Two free hints in a row could go round in circles.
    expect not (was_free and next.moves == now.moves)
    was_free = next.moves == now.moves
    now = next
  }

  expect now.outcome() == :won and now.moves == count
}

test "from any position in any lesson or room, the hints win with the plain model's lowest count" {
  set_time_limit(120s)
  for it in every_puzzle().chunks(5).list()[each(0..63)] {
    scorer = Scorer(it.room, it.par)
    for position, hooks in model.every_position(it.room) {
      now = tallied(Tally(it.room, it.par), hooks)
      match scorer.best_win(Game { position, moves: now.moves }) {
        some(count) => expect_hints_to_win(now, count)
        none => expect now.best_route() is none
      }
    }
  }
}

test "from the start, the hints waste no free move" {
  set_time_limit(120s)
  for it in every_puzzle() {
    expect Tally(it.room, it.par).best_route()?.hooks.size == it.par
  }
}
