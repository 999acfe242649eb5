// Finds the quickest way to win, for hints and for telling the player that there's none left.
import ./class { Class, Outcome, twins_move_together }
import ./room { Role }

part proofs/solver

// Any hooks at all. A proof joins routes, so it needs more of them than a List could hold.
pub spec data Plan { hooks: [Int] }

// The class once the lamp has gone to each of these hooks, or none if a move is refused.
pub spec fn after_moves(start: Class, hooks: [Int]) -> Class? {
  last = hooks.last() else return start
  before = try after_moves(start, hooks[..hooks.size - 1])
  if 0 <= last < before.room.hooks.size { before.after_move(last) } else { none }
}

pub spec fn wins(start: Class, hooks: [Int]) -> Bool {
  after_moves(start, hooks) is some(end) and end.outcome() == :won
}

// What a search charges for an idle move, which leaves every shadow with its owner. Others cost 1.
pub type IdleCost = Int where 0 <= it <= 1

fn move_cost(before: Class, after: Class, idle_cost: IdleCost) -> Int {
  if after.owners == before.owners { idle_cost } else { 1 }
}

pub spec fn cost_of(start: Class, hooks: [Int], idle_cost: IdleCost) -> Int {
  claim 0 <= result <= hooks.size and (idle_cost == 0 or result == hooks.size)

  if hooks.is_empty() { return 0 }
  earlier = hooks[..hooks.size - 1]
  is_idle = after_moves(start, earlier) is some(before)
    and after_moves(start, hooks) is some(after)
    and after.owners == before.owners
  cost_of(start, earlier, idle_cost) + (if is_idle { idle_cost } else { 1 })
}

pub data Route { hooks: List<Int>, cost: Int }

// A class that the search has come to, and how.
data Lead { class: Class, route: Route }

// The hooks of a win from here with the fewest hangs, or none if the game can't be won any more.
pub fn shortest_route(start: Class) -> List<Int>? {
  claim if result is some(route) { wins(start, route) }

  // Nobody who could still win is told that they can't, or is sent the long way.
  claim every other: Plan {
    if wins(start, other.hooks) { result is some(route) and route.size <= other.hooks.size }
  }

  cheapest_route(start, 1)?.hooks
}

pub fn cheapest_route(start: Class, idle_cost: IdleCost) -> Route? {
  claim if result is some(route) {
    wins(start, route.hooks) and route.cost == cost_of(start, route.hooks, idle_cost)
  }

  claim every other: Plan {
    if wins(start, other.hooks) {
      result is some(route) and route.cost <= cost_of(start, other.hooks, idle_cost)
    }
  }

  var waiting = Deque<Lead>(), least = Map<Situation, Int>()
  waiting.push_back(Lead { class: start, route: Route { hooks: [], cost: 0 } })
  least[situation(start)] = 0

  // Every lead that has been in the queue.
  spec var reached: [Lead] = waiting.items()
  while waiting.pop_front() is some(lead) {
    invariant are_sound(waiting.items(), start, idle_cost) and is_in_order(waiting.items())
    invariant stands_for(least, start, reached)
    invariant every it in reached {
      is_explored(reached, it, idle_cost) or waiting.items().has(it)
    }

    (class, route) = (lead.class, lead.route)
    if class.outcome() == :won {
      prove every other: Plan {
        if cost_of(start, other.hooks, idle_cost) < route.cost { not wins(start, other.hooks) }
      } by {
        explored_routes_lose(start, reached, other.hooks, idle_cost)
      }

      return route
    }

    for hook in 0..class.room.hooks.size {
      invariant are_sound(waiting.items(), start, idle_cost) and is_in_order(waiting.items())
      invariant every it in waiting.items() { route.cost <= it.route.cost <= route.cost + 1 }
      invariant stands_for(least, start, reached)
      invariant every it in reached {
        is_explored(reached, it, idle_cost) or waiting.items().has(it) or it == lead
      }

      invariant every tried in 0..hook { is_followed(reached, lead, tried, idle_cost) }

      next = class.after_move(hook) else continue
      (key, cost) = (situation(next), route.cost + move_cost(class, next, idle_cost))
      if least.get(key) is some(known) and known <= cost {
        proof seen_was_reached(least, start, reached, key, next, cost)
        continue
      }

      least[key] = cost
      found = Lead { class: next, route: Route { hooks: route.hooks + [hook], cost } }
      proof reaching_more(reached, found, idle_cost)
      spec reached = reached + [found]

      // This keeps the queue in order of cost.
      if cost == route.cost { waiting.push_front(found) } else { waiting.push_back(found) }
    }
  }

  prove every other: Plan { not wins(start, other.hooks) } by {
    explored_routes_lose(start, reached, other.hooks, idle_cost)
  }

  none
}

type Situation = (Int, Outcome, List<Role?>)

// Shadows with the same role play alike, so all that matters is the lamp and the role at each seat.
fn situation(class: Class) -> Situation {
  claim describes(result, class)

  var roles: List<Role?> = List.filled(class.owners.size, none)
  for shadow, owner in class.owners {
    if owner is some(seat) { roles[seat] = class.room.seats[shadow].role }
  }

  (class.lamp, class.outcome(), roles)
}
