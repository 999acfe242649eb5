// Which moves count. One that's idle, with no escape and no swap, is free unless par counts on it.
import ./class { Class, Outcome, is_idle_move }
import ./pairs
import ./report
import ./room { Room }
import ./solver { Plan, Route, after_hangs, cost_of, routes_join, wins }

part proofs/tally

// A class, with the count that the player sees as Moves and is scored by. In the code, `moves` is
// always such a count, and `hangs` takes in the free moves too.
pub type Tally { pub readonly class: Class, pub readonly par: Int, pub readonly moves: Int }

pub fn Tally.new(room: Room, par: Int) -> Tally {
  claim result.class == Class(room) and result.par == par and result.moves == 0

  Tally { class: Class(room), par, moves: 0 }
}

pub fn Tally.outcome(self) -> Outcome { @class.outcome() }

pub fn Tally.after_move(self, hook: Int) -> Tally? {
  claim result?.class == @class.after_move(hook)
  claim if result is some(next) {
    next.par == @par and next.moves == next_count(@class, next.class, @moves, @par)
  }

  claim if result is some(next) and not is_idle(@class, hook) { next.moves == @moves + 1 }

  // Nobody gains or loses a shadow for free.
  claim if result is some(next) { next.moves > @moves or next.class.owners == @class.owners }

  claim if result is some(next) and cannot_beat_par(self) { cannot_beat_par(next) }

  // An idle move that's counted never costs the third star.
  claim if result is some(next) and is_idle(@class, hook) and next.moves > @moves {
    solver.shortest_route(next.class) is some(route) and next.moves + route.size <= @par
  }

  class = try @class.after_move(hook)
  is_free = is_idle_move(@class, class) and not @would_beat_par(class)
  proof one_hang_nearer_at_most(@class, hook, class, @par - @moves)
  Tally { class, par: @par, moves: if is_free { @moves } else { @moves + 1 } }
}

// A hook acts again if the lamp leaves it and comes back, and some pars include an idle move for
// just that. If that one were free, par would no longer be the fewest moves that win.
fn Tally.would_beat_par(self, next: Class) -> Bool {
  solver.shortest_route(next) is some(route) and @moves + route.size < @par
}

// The way to win with the lowest count, and what it adds to the count.
pub fn Tally.best_route(self) -> Route? {
  claim if result is some(route) and cannot_beat_par(self) {
    wins(@class, route.hooks) and count_after(self, route.hooks) == @moves + route.cost
  }

  claim every other: Plan {
    if wins(@class, other.hooks) and cannot_beat_par(self) {
      result is some(route) and @moves + route.cost <= count_after(self, other.hooks)
    }
  }

  prove every plan: Plan { is_counted_within_bounds(self, plan.hooks) } by {
    counts_are_bounded(self, plan.hooks)
  }

  shortest = try solver.shortest_route(@class)
  cheapest = try solver.cheapest_route(@class, :idle_is_free)

  // Where the cheapest would beat par, some of its idle moves will be counted.
  cost = max(cheapest.cost, @par - @moves)
  proof cheapest_keeps_its_cost(self, cheapest.hooks, cheapest.hooks.size)

  // Nobody is sent round by a free move unless that saves something.
  Route { hooks: if shortest.size <= cost { shortest } else { cheapest.hooks }, cost }
}

// The caption of a move that's made, or of one that's weighed.
pub fn Tally.words_for(self, next: Tally) -> Text {
  // An idle move always says whether it's free or counts, and the count agrees. No other move does.
  spec told = report.in_words(@class, next.class)
  claim if @after_move(next.class.lamp) == next {
    if is_idle(@class, next.class.lamp) {
      (next.moves == @moves and result == "{told} It’s a free move.")
        or (next.moves == @moves + 1 and result == "{told} It counts, because par includes it.")
    } else {
      result == told
    }
  }

  words = report.in_words(@class, next.class)
  if not is_idle_move(@class, next.class) { return words }
  if next.moves == @moves { return "{words} It’s a free move." }
  "{words} It counts, because par includes it."
}

// No win from this class hangs the lamp fewer times.
spec fn takes_at_least(class: Class, count: Int) -> Bool {
  every plan: Plan {
    if wins(class, plan.hooks) { plan.hooks.size >= count }
  }
}

// This is true at the start of any room whose par is right, and every move keeps it so.
spec fn cannot_beat_par(tally: Tally) -> Bool {
  takes_at_least(tally.class, tally.par - tally.moves)
}

// No shadow slips out, and no pair swaps. This is the rule that `is_idle_move` is checked against.
spec fn is_idle(class: Class, hook: Int) -> Bool {
  wall = class.wall_after_escapes(hook)
  every a in 0..wall.size {
    (class.owners[a] is none or wall[a] is not none)
      and every b in 0..wall.size { not pairs.are_a_pair(wall, a, b) }
  }
}

spec fn next_count(before: Class, after: Class, moves: Int, par: Int) -> Int {
  if is_idle(before, after.lamp) and takes_at_least(after, par - moves) { moves } else { moves + 1 }
}

// The count once the lamp has gone to each of these hooks.
spec fn count_after(start: Tally, hooks: [Int]) -> Int {
  if hooks.is_empty() { return start.moves }
  earlier = hooks[..hooks.size - 1]
  before = after_hangs(start.class, earlier) else return start.moves
  after = after_hangs(start.class, hooks) else return start.moves
  next_count(before, after, count_after(start, earlier), start.par)
}

// Where par is the length of the shortest route, it's also the lowest count that wins.
pub proof fn free_moves_leave_par_as_it_is(start: Tally, route: [Int], other: List<Int>) {
  require start.moves == 0
    and solver.shortest_route(start.class) == route
    and route.size == start.par
  claim cannot_beat_par(start) and count_after(start, route) == start.par
  claim if wins(start.class, other) { count_after(start, other) >= start.par }

  counts_are_bounded(start, route)
  counts_are_bounded(start, other)
}
