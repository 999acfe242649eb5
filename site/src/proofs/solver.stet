// Why the search misses no win. Two classes with one situation are alike, and stay so after any
// move, so it's enough to go on from one of them.
part of solver

spec fn describes(key: Situation, class: Class) -> Bool {
  (lamp, outcome, roles) = key
  lamp == class.lamp
    and outcome == class.outcome()
    and roles.size == class.owners.size
    and (every shadow, owner in class.owners {
      if owner is some(seat) { roles[seat] == class.room.seats[shadow].role }
    })
    and every seat, role in roles { role is none or class.owners.has(some(seat)) }
}

// Each shadow that's on the wall in `a` has a twin in `b`, with the same owner and the same role.
spec fn has_twins(a: Class, b: Class) -> Bool {
  every shadow, seat in a.room.seats {
    a.owners[shadow] is none or any twin, other in b.room.seats {
      b.owners[twin] == a.owners[shadow] and other.role == seat.role
    }
  }
}

spec fn are_alike(a: Class, b: Class) -> Bool {
  a.room == b.room
    and a.lamp == b.lamp
    and a.outcome() == b.outcome()
    and has_twins(a, b)
    and has_twins(b, a)
}

proof fn alike_is_transitive(a: Class, b: Class, c: Class) {
  require are_alike(a, b) and are_alike(b, c)
  claim are_alike(a, c)
}

proof fn alike_stay_alike(a: Class, b: Class, hook: Int, next_a: Class, next_b: Class) {
  require are_alike(a, b) and a.after_move(hook) == next_a and b.after_move(hook) == next_b
  claim are_alike(next_a, next_b)
  prove every shadow in 0..a.owners.size {
    every twin in 0..b.owners.size {
      if a.owners[shadow] == b.owners[twin] { next_a.owners[shadow] == next_b.owners[twin] }
    }
  } by {
    twins_move_together(a, b, hook, shadow, twin)
  }

  // The outcome follows from the twins, and is far quicker to prove once they're known.
  prove has_twins(next_a, next_b) and has_twins(next_b, next_a)
}

// The queue has the classes from `done` on, each with a route that leads to it.
spec fn is_queue(waiting: [(Class, List<Int>)], start: Class, reached: [Class], done: Int) -> Bool {
  0 <= done and done + waiting.size == reached.size and every i, entry in waiting {
    entry.0 == reached[done + i]
      and after_moves(start, entry.1) == entry.0
      and entry.0.hangs == start.hangs + entry.1.size
  }
}

// The search is breadth first: it's never more than one move ahead of the class at `done`.
spec fn is_in_order(reached: [Class], done: Int) -> Bool {
  0 <= done and every i in 0..reached.size {
    every j in 0..reached.size {
      (if i <= j { reached[i].hangs <= reached[j].hangs })
        and (if done <= i { reached[j].hangs <= reached[i].hangs + 1 })
    }
  }
}

spec fn stands_for(seen: Set<Situation>, start: Class, reached: [Class]) -> Bool {
  reached.size > 0
    and reached[0] == start
    and (every found in reached { found.room == start.room })
    and every key in seen {
      any found in reached { describes(key, found) }
    }
}

// The search has come to a class like this one, in no more moves.
spec fn has_reached(reached: [Class], class: Class) -> Bool {
  any found in reached { are_alike(found, class) and found.hangs <= class.hangs }
}

spec fn is_followed(reached: [Class], class: Class, hook: Int) -> Bool {
  if hook != class.lamp and class.outcome() == :playing {
    class.after_move(hook) is some(next) and has_reached(reached, next)
  } else {
    true
  }
}

spec fn is_explored(reached: [Class], class: Class) -> Bool {
  class.outcome() != :won
    and every hook in 0..class.room.hooks.size { is_followed(reached, class, hook) }
}

proof fn seen_was_reached(
  seen: Set<Situation>,
  start: Class,
  reached: [Class],
  key: Situation,
  class: Class,
) {
  require stands_for(seen, start, reached) and seen.has(key) and describes(key, class)
  require class.room == start.room and every found in reached { found.hangs <= class.hangs }
  claim has_reached(reached, class)

  prove every found in reached {
    if describes(key, found) { are_alike(found, class) }
  }
}

proof fn reaching_more(reached: [Class], next: Class) {
  claim has_reached(reached + [next], next)
  claim every class: Class {
    if has_reached(reached, class) { has_reached(reached + [next], class) }
  }
}

// If every class that's fewer moves away has been explored, the search has come to this route's
// end.
proof fn routes_are_reached(start: Class, reached: [Class], hooks: [Int]) {
  require reached.size > 0 and reached[0] == start
  require every found in reached {
    if found.hangs < start.hangs + hooks.size { is_explored(reached, found) }
  }

  claim if after_moves(start, hooks) is some(end) {
    end.hangs == start.hangs + hooks.size and has_reached(reached, end)
  }

  hook = hooks.last() else return
  routes_are_reached(start, reached, hooks[..hooks.size - 1])
  before = after_moves(start, hooks[..hooks.size - 1]) else return
  end = before.after_move(hook) else return
  found = reached.first_where(it => are_alike(it, before) and it.hangs <= before.hangs) else return
  prove is_followed(reached, found, hook)
  next = found.after_move(hook) else return
  alike_stay_alike(found, before, hook, next, end)
  twin = reached.first_where(it => are_alike(it, next) and it.hangs <= next.hangs) else return
  alike_is_transitive(twin, next, end)
}

proof fn explored_routes_lose(start: Class, reached: [Class], hooks: [Int]) {
  require reached.size > 0 and reached[0] == start
  require every found in reached {
    if found.hangs <= start.hangs + hooks.size { is_explored(reached, found) }
  }

  claim not wins(start, hooks)

  routes_are_reached(start, reached, hooks)
}
