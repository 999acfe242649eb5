// Which moves count. One that's idle, with no escape and no swap, is free unless par counts on it.
import ./class { Class, Outcome }
import ./report
import ./room { Room }
import ./solver { Route }

// A class, with the count of moves that the player sees and is scored by.
pub type Tally { pub readonly class: Class, pub readonly par: Int, pub readonly moves: Int }

pub fn Tally.new(room: Room, par: Int) -> Tally {
  claim result.class == Class(room) and result.par == par and result.moves == 0

  Tally { class: Class(room), par, moves: 0 }
}

pub fn Tally.outcome(self) -> Outcome { @class.outcome() }

pub fn Tally.after_move(self, hook: Int) -> Tally? {
  class = try @class.after_move(hook)
  is_free = class.owners == @class.owners and not @would_beat_par(class)
  Tally { class, par: @par, moves: if is_free { @moves } else { @moves + 1 } }
}

// A hook acts again if the lamp leaves it and comes back, and some pars include an idle move for
// just that. If that one were free, par would no longer be the fewest moves that win.
fn Tally.would_beat_par(self, next: Class) -> Bool {
  solver.shortest_route(next) is some(route) and @moves + route.size < @par
}

// The way to win with the lowest count, and what it adds to the count.
pub fn Tally.best_route(self) -> Route? {
  (shortest, cheapest) = (try solver.shortest_route(@class), try solver.cheapest_route(@class, 0))

  // Where the cheapest would beat par, some of its idle moves will be counted.
  cost = max(cheapest.cost, @par - @moves)

  // Nobody is sent round by a free move unless that saves something.
  Route { hooks: if shortest.size <= cost { shortest } else { cheapest.hooks }, cost }
}

// The caption of a move that's made, or of one that's weighed.
pub fn Tally.words_for(self, next: Tally) -> Text {
  words = report.in_words(@class, next.class)
  if next.moves == @moves { "{words} It’s a free move." } else { words }
}
