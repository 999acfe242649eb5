import ./lessons
import ./model { Scorer }
import ./puzzle { Puzzle }
import ./rooms

fn tallied(start: Tally, hooks: [Int]) -> Tally {
  var now = start
  for hook in hooks {
    now = now.after_move(hook) else panic("the move was refused")
  }

  now
}

// What Moves reads after each of these hooks, which are numbered as on the page.
fn counts(title: Str, hooks: [Int]) -> List<Int> {
  puzzle = Puzzle.titled(title) else panic("no such title")
  start = Tally(puzzle.lesson().room, puzzle.lesson().par)
  List.filled_by(hooks.size, i => tallied(start, hooks[..i + 1].map(it => it - 1)).moves)
}

test "a move is free if no shadows meet, or they're only crowded" {
  expect counts("Registration", [2, 3, 1]) == [1, 1, 2]
  expect counts("Easy 8", [1, 2]) == [0, 1]
}

test "a swap counts beside a crowd, and so does the escape of an unmarked shadow" {
  expect counts("Three’s a Crowd", [1]) == [1]
  expect counts("Registration", [1, 2]) == [1, 1]
}

test "an idle move that par counts on is counted, but not for a player who's behind par" {
  expect counts("Assembly", [2, 5, 4, 5, 2, 5, 3, 1]) == [1, 2, 3, 4, 5, 6, 7, 8]
  expect counts("Medium 42", [3, 4, 5, 4]) == [1, 2, 2, 2]
  expect counts("Medium 42", [4, 3, 4]) == [0, 1, 2]
  expect counts("Medium 42", [3, 4, 3, 4, 3, 4]) == [1, 2, 3, 3, 4, 4]
}

test "the lowest count that wins each lesson and room is its par, by the plain model" {
  set_time_limit(120s)
  for it in (lessons.all + rooms.all).chunks(15).list()[each(0..21)] {
    scorer = Scorer(it.room, it.par)
    expect scorer.best_win(scorer.opening()) == it.par
  }
}

test "in every game up to par, each move is counted as it is in the plain model" {
  set_time_limit(120s)
  for it in (lessons.all + rooms.all).chunks(5).list()[each(0..63)] {
    scorer = Scorer(it.room, it.par)
    for game, hooks in scorer.games_from(scorer.opening(), it.par) {
      now = tallied(Tally(it.room, it.par), hooks)
      for hook in 0..it.room.hooks.size {
        expect now.after_move(hook)?.moves == scorer.after(game, hook)?.moves
      }
    }
  }
}
