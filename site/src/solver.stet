// Finds the quickest way to win, for hints and for telling the player that there's none left.
import ./class { Class, Outcome, twins_move_together }
import ./room { Role }

part proofs/solver

// The class once the lamp has gone to each of these hooks, or none if a move is refused.
spec fn after_moves(start: Class, hooks: [Int]) -> Class? {
  last = hooks.last() else return start
  (try after_moves(start, hooks[..hooks.size - 1])).after_move(last)
}

spec fn wins(start: Class, hooks: [Int]) -> Bool {
  after_moves(start, hooks) is some(end) and end.outcome() == :won
}

// The hooks of a shortest win from here, or none if the game can't be won any more.
pub fn shortest_route(start: Class) -> List<Int>? {
  claim if result is some(route) { wins(start, route) }

  // Nobody who could still win is told that they can't, or is sent the long way.
  claim every other: List<Int> {
    if wins(start, other) { result is some(route) and route.size <= other.size }
  }

  var waiting = Deque<(Class, List<Int>)>(), seen = Set.of([situation(start)])
  waiting.push_back((start, []))

  // Every class that has been in the queue, of which the first `done` have left it.
  spec var reached: [Class] = [start]
  spec var done = 0
  while waiting.pop_front() is some((class, route)) {
    invariant is_queue(waiting.items(), start, reached, done)
    invariant is_in_order(reached, done)
    invariant stands_for(seen, start, reached)
    invariant every i in 0..done { is_explored(reached, reached[i]) }

    if class.outcome() == :won {
      prove every other: List<Int> {
        if other.size < route.size { not wins(start, other) }
      } by {
        explored_routes_lose(start, reached, other)
      }

      return route
    }

    for hook in 0..class.room.hooks.size {
      invariant is_queue(waiting.items(), start, reached, done + 1)
      invariant is_in_order(reached, done) and reached[done] == class
      invariant stands_for(seen, start, reached)
      invariant every i in 0..done { is_explored(reached, reached[i]) }
      invariant every tried in 0..hook { is_followed(reached, class, tried) }

      next = class.after_move(hook) else continue
      if seen.has(situation(next)) {
        proof seen_was_reached(seen, start, reached, situation(next), next)
        continue
      }

      seen.add(situation(next))
      proof reaching_more(reached, next)
      spec reached = reached + [next]
      waiting.push_back((next, route + [hook]))
    }

    spec done += 1
  }

  prove every other: List<Int> { not wins(start, other) } by {
    explored_routes_lose(start, reached, other)
  }

  none
}

type Situation = (Int, Outcome, List<Role?>)

// Shadows with the same role play alike, so all that matters is the lamp and the role at each seat.
fn situation(class: Class) -> Situation {
  claim describes(result, class)

  var roles: List<Role?> = List.filled(class.owners.size, none)
  for shadow, owner in class.owners {
    if owner is some(seat) { roles[seat] = class.room.seats[shadow].role }
  }

  (class.lamp, class.outcome(), roles)
}
