// Why the search misses no win. Two classes with one situation are alike, and stay so after any
// move, so it's enough to go on from one of them.
part of solver

spec fn describes(key: Situation, class: Class) -> Bool {
  (lamp, outcome, roles) = key
  lamp == class.lamp
    and outcome == class.outcome()
    and roles.size == class.owners.size
    and (every shadow, owner in class.owners {
      if owner is some(seat) { roles[seat] == class.room.seats[shadow].role }
    })
    and every seat, role in roles { role is none or class.owners.has(some(seat)) }
}

// Each shadow that's on the wall in `a` has a twin in `b`, with the same owner and the same role.
spec fn has_twins(a: Class, b: Class) -> Bool {
  every shadow, seat in a.room.seats {
    a.owners[shadow] is none or any twin, other in b.room.seats {
      b.owners[twin] == a.owners[shadow] and other.role == seat.role
    }
  }
}

spec fn are_alike(a: Class, b: Class) -> Bool {
  a.room == b.room
    and a.lamp == b.lamp
    and a.outcome() == b.outcome()
    and has_twins(a, b)
    and has_twins(b, a)
}

proof fn alike_is_transitive(a: Class, b: Class, c: Class) {
  require are_alike(a, b) and are_alike(b, c)
  claim are_alike(a, c)
}

proof fn alike_stay_alike(a: Class, b: Class, hook: Int, next_a: Class, next_b: Class) {
  require are_alike(a, b) and a.after_move(hook) == next_a and b.after_move(hook) == next_b
  claim are_alike(next_a, next_b)
  prove every shadow in 0..a.owners.size {
    every twin in 0..b.owners.size {
      if a.owners[shadow] == b.owners[twin] { next_a.owners[shadow] == next_b.owners[twin] }
    }
  } by {
    twins_move_together(a, b, hook, shadow, twin)
  }

  // The outcome follows from the twins, and is far quicker to prove once they're known.
  prove has_twins(next_a, next_b) and has_twins(next_b, next_a)
}

proof fn alike_idle_alike(a: Class, b: Class, hook: Int, next_a: Class, next_b: Class) {
  require are_alike(a, b) and a.after_move(hook) == next_a and b.after_move(hook) == next_b
  claim if next_b.owners == b.owners { next_a.owners == a.owners }

  prove every shadow in 0..a.owners.size {
    every twin in 0..b.owners.size {
      if a.owners[shadow] == b.owners[twin] { next_a.owners[shadow] == next_b.owners[twin] }
    }
  } by {
    twins_move_together(a, b, hook, shadow, twin)
  }
}

// Each lead's route comes to its class, at the cost that it says.
spec fn are_sound(leads: [Lead], start: Class, pricing: Pricing) -> Bool {
  every lead in leads {
    lead.class.room == start.room
      and after_hangs(start, lead.route.hooks) == lead.class
      and lead.route.cost == cost_of(start, lead.route.hooks, pricing)
  }
}

// The cheapest leads come first, and none is more than a move dearer than another.
spec fn is_in_order(leads: [Lead]) -> Bool {
  every i in 0..leads.size {
    every j in i..leads.size {
      leads[i].route.cost <= leads[j].route.cost <= leads[i].route.cost + 1
    }
  }
}

spec fn stands_for(least: Map<Situation, Int>, start: Class, reached: [Lead]) -> Bool {
  has_reached(reached, start, 0)
    and (every found in reached { found.class.room == start.room })
    and every key, cost in least {
      any found in reached { describes(key, found.class) and found.route.cost == cost }
    }
}

// The search has come to a class like this one, at no more than this cost.
spec fn has_reached(reached: [Lead], class: Class, cost: Int) -> Bool {
  any found in reached { are_alike(found.class, class) and found.route.cost <= cost }
}

spec fn is_followed(reached: [Lead], lead: Lead, hook: Int, pricing: Pricing) -> Bool {
  if hook != lead.class.lamp and lead.class.outcome() == :playing {
    lead.class.after_move(hook) is some(next)
      and has_reached(reached, next, lead.route.cost + move_cost(lead.class, next, pricing))
  } else {
    true
  }
}

spec fn is_explored(reached: [Lead], lead: Lead, pricing: Pricing) -> Bool {
  lead.class.outcome() != :won
    and every hook in 0..lead.class.room.hooks.size { is_followed(reached, lead, hook, pricing) }
}

proof fn seen_was_reached(
  least: Map<Situation, Int>,
  start: Class,
  reached: [Lead],
  key: Situation,
  class: Class,
  cost: Int,
) {
  require stands_for(least, start, reached) and describes(key, class) and class.room == start.room
  require least.get(key) is some(known) and known <= cost
  claim has_reached(reached, class, cost)

  prove every found in reached {
    if describes(key, found.class) { are_alike(found.class, class) }
  }
}

proof fn reaching_more(reached: [Lead], next: Lead, pricing: Pricing) {
  claim has_reached(reached + [next], next.class, next.route.cost)
  claim every class: Class {
    every cost: Int {
      if has_reached(reached, class, cost) { has_reached(reached + [next], class, cost) }
    }
  }

  claim every lead in reached {
    if is_explored(reached, lead, pricing) { is_explored(reached + [next], lead, pricing) }
  }
}

// If every lead that costs no more has been explored, the search has come to this route's end.
proof fn routes_are_reached(start: Class, reached: [Lead], hooks: [Int], pricing: Pricing) {
  require has_reached(reached, start, 0)
  require every found in reached {
    if found.route.cost <= cost_of(start, hooks, pricing) { is_explored(reached, found, pricing) }
  }

  claim if after_hangs(start, hooks) is some(end) {
    has_reached(reached, end, cost_of(start, hooks, pricing))
  }

  hook = hooks.last() else return
  earlier = hooks[..hooks.size - 1]
  routes_are_reached(start, reached, earlier, pricing)
  before = after_hangs(start, earlier) else return
  end = after_hangs(start, hooks) else return
  found = reached.first_where(it => {
    are_alike(it.class, before) and it.route.cost <= cost_of(start, earlier, pricing)
  }) else return

  prove is_followed(reached, found, hook, pricing)
  next = found.class.after_move(hook) else return
  alike_stay_alike(found.class, before, hook, next, end)
  alike_idle_alike(found.class, before, hook, next, end)
  twin = reached.first_where(it => {
    are_alike(it.class, next) and it.route.cost <= cost_of(start, hooks, pricing)
  }) else return

  alike_is_transitive(twin.class, next, end)
}

proof fn explored_routes_lose(start: Class, reached: [Lead], hooks: [Int], pricing: Pricing) {
  require has_reached(reached, start, 0)
  require every found in reached {
    if found.route.cost <= cost_of(start, hooks, pricing) { is_explored(reached, found, pricing) }
  }

  claim not wins(start, hooks)

  routes_are_reached(start, reached, hooks, pricing)
}

// Two routes, one after the other.
pub proof fn routes_join(start: Class, first: [Int], middle: Class, second: [Int]) {
  require after_hangs(start, first) == middle
  claim after_hangs(start, first + second) == after_hangs(middle, second)
  claim cost_of(start, first + second, :idle_is_free)
    <= cost_of(start, first, :idle_is_free) + second.size

  if second.is_empty() { return }
  routes_join(start, first, middle, second[..second.size - 1])
}
