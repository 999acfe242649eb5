// Searches for a way to win. The one with the fewest hangs shows up dead ends and checks par. Hints
// go by the lowest count, for which tally.stet needs the cheapest with idle moves free too.
import ./class { Class, Outcome, is_idle_move, twins_move_together }
import ./room { Role }

part proofs/solver

// Any hooks at all. A proof joins routes, so it needs more of them than a List could hold.
pub spec data Plan { hooks: [Int] }

// The class once the lamp has gone to each of these hooks, or none if a move is refused.
pub spec fn after_hangs(start: Class, hooks: [Int]) -> Class? {
  last = hooks.last() else return start
  before = try after_hangs(start, hooks[..hooks.size - 1])
  if 0 <= last < before.room.hooks.size { before.after_move(last) } else { none }
}

pub spec fn wins(start: Class, hooks: [Int]) -> Bool {
  after_hangs(start, hooks) is some(end) and end.outcome() == :won
}

// What a search charges for. A move that it charges for costs 1.
pub type Pricing = idle_is_free | every_hang_costs

fn move_cost(before: Class, after: Class, pricing: Pricing) -> Int {
  if pricing == :idle_is_free and is_idle_move(before, after) { 0 } else { 1 }
}

pub spec fn cost_of(start: Class, hooks: [Int], pricing: Pricing) -> Int {
  claim 0 <= result <= hooks.size and (pricing == :idle_is_free or result == hooks.size)

  if hooks.is_empty() { return 0 }
  earlier = hooks[..hooks.size - 1]
  is_idle = after_hangs(start, earlier) is some(before)
    and after_hangs(start, hooks) is some(after)
    and after.owners == before.owners
  cost_of(start, earlier, pricing) + (if is_idle and pricing == :idle_is_free { 0 } else { 1 })
}

pub data Route { hooks: List<Int>, cost: Int }

// A class that the search has come to, and how.
data Lead { class: Class, route: Route }

// The hooks of a win from here with the fewest hangs, or none if the game can't be won any more.
pub fn shortest_route(start: Class) -> List<Int>? {
  claim if result is some(route) { wins(start, route) }

  // Nobody who could still win is told that they can't, or is sent the long way.
  claim every other: Plan {
    if wins(start, other.hooks) { result is some(route) and route.size <= other.hooks.size }
  }

  cheapest_route(start, :every_hang_costs)?.hooks
}

// A win from here that costs least, or none if the game can't be won any more.
pub fn cheapest_route(start: Class, pricing: Pricing) -> Route? {
  claim if result is some(route) {
    wins(start, route.hooks) and route.cost == cost_of(start, route.hooks, pricing)
  }

  claim every other: Plan {
    if wins(start, other.hooks) {
      result is some(route) and route.cost <= cost_of(start, other.hooks, pricing)
    }
  }

  var waiting = Deque<Lead>(), least = Map<Situation, Int>()
  waiting.push_back(Lead { class: start, route: Route { hooks: [], cost: 0 } })
  least[situation(start)] = 0

  // Every lead that has been in the queue.
  spec var reached: [Lead] = waiting.items()
  while waiting.pop_front() is some(lead) {
    invariant are_sound(waiting.items(), start, pricing) and is_in_order(waiting.items())
    invariant stands_for(least, start, reached)
    invariant every it in reached { is_explored(reached, it, pricing) or waiting.items().has(it) }

    (class, route) = (lead.class, lead.route)
    if class.outcome() == :won {
      prove every other: Plan {
        if cost_of(start, other.hooks, pricing) < route.cost { not wins(start, other.hooks) }
      } by {
        explored_routes_lose(start, reached, other.hooks, pricing)
      }

      return route
    }

    for hook in 0..class.room.hooks.size {
      invariant are_sound(waiting.items(), start, pricing) and is_in_order(waiting.items())
      invariant every it in waiting.items() { route.cost <= it.route.cost <= route.cost + 1 }
      invariant stands_for(least, start, reached)
      invariant every it in reached {
        is_explored(reached, it, pricing) or waiting.items().has(it) or it == lead
      }

      invariant every tried in 0..hook { is_followed(reached, lead, tried, pricing) }

      next = class.after_move(hook) else continue
      (key, cost) = (situation(next), route.cost + move_cost(class, next, pricing))
      if least.get(key) is some(known) and known <= cost {
        proof seen_was_reached(least, start, reached, key, next, cost)
        continue
      }

      least[key] = cost
      found = Lead { class: next, route: Route { hooks: route.hooks + [hook], cost } }
      proof reaching_more(reached, found, pricing)
      spec reached = reached + [found]

      // This keeps the queue in order of cost.
      if cost == route.cost { waiting.push_front(found) } else { waiting.push_back(found) }
    }
  }

  prove every other: Plan { not wins(start, other.hooks) } by {
    explored_routes_lose(start, reached, other.hooks, pricing)
  }

  none
}

type Situation = (Int, Outcome, List<Role?>)

// Shadows with the same role play alike, so all that matters is the lamp and the role at each seat.
fn situation(class: Class) -> Situation {
  claim describes(result, class)

  var roles: List<Role?> = List.filled(class.owners.size, none)
  for shadow, owner in class.owners {
    if owner is some(seat) { roles[seat] = class.room.seats[shadow].role }
  }

  (class.lamp, class.outcome(), roles)
}
