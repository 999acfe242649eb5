// Why no win is under par, and why a hint's count is exact.
part of tally

proof fn one_hang_nearer_at_most(before: Class, hook: Int, after: Class, count: Int) {
  require before.after_move(hook) == after
  claim if takes_at_least(before, count) { takes_at_least(after, count - 1) }

  if not takes_at_least(before, count) { return }
  prove every rest: Plan {
    if wins(after, rest.hooks) { rest.hooks.size >= count - 1 }
  } by {
    routes_join(before, [hook], after, rest.hooks)
  }
}

proof fn win_is_long_enough(class: Class, count: Int, plan: Plan) {
  claim if takes_at_least(class, count) and wins(class, plan.hooks) { plan.hooks.size >= count }
}

proof fn idle_moves_keep_the_owners(before: Class, hook: Int, after: Class) {
  require before.after_move(hook) == after
  claim is_idle(before, hook) == (after.owners == before.owners)
}

// The count rises by at least the moves that do something, and at most by all of them.
spec fn is_counted_within_bounds(start: Tally, hooks: [Int]) -> Bool {
  end = after_hangs(start.class, hooks) else return true
  count = count_after(start, hooks)
  cost_of(start.class, hooks, :idle_is_free) <= count - start.moves <= hooks.size
    and (if cannot_beat_par(start) { takes_at_least(end, start.par - count) })
    and (if cannot_beat_par(start) and end.outcome() == :won { count >= start.par })
}

proof fn counts_are_bounded(start: Tally, hooks: [Int]) {
  claim is_counted_within_bounds(start, hooks)

  end = after_hangs(start.class, hooks) else return
  win_is_long_enough(end, start.par - count_after(start, hooks), Plan { hooks: [] })
  if hooks.is_empty() { return }
  earlier = hooks[..hooks.size - 1]
  counts_are_bounded(start, earlier)
  before = after_hangs(start.class, earlier) else return
  idle_moves_keep_the_owners(before, end.lamp, end)
  one_hang_nearer_at_most(before, end.lamp, end, start.par - count_after(start, earlier))
}

// An idle move is only counted where par is in reach, and the rest of a cheapest win costs no more
// than that way would. So after `done` of its moves, it's still on course for its cost or for par.
proof fn cheapest_keeps_its_cost(start: Tally, hooks: [Int], done: Int) {
  require 0 <= done <= hooks.size
  require every other: Plan {
    if wins(start.class, other.hooks) {
      cost_of(start.class, hooks, :idle_is_free) <= cost_of(start.class, other.hooks, :idle_is_free)
    }
  }

  spec whole = cost_of(start.class, hooks, :idle_is_free)
  spec left = whole - cost_of(start.class, hooks[..done], :idle_is_free)
  claim if after_hangs(start.class, hooks[..done]) is not none {
    count_after(start, hooks[..done]) + left <= max(start.moves + whole, start.par)
  }

  if done == 0 { return }
  cheapest_keeps_its_cost(start, hooks, done - 1)
  before = after_hangs(start.class, hooks[..done - 1]) else return
  now = after_hangs(start.class, hooks[..done]) else return
  idle_moves_keep_the_owners(before, now.lamp, now)
  prove every rest: Plan {
    if wins(now, rest.hooks) { rest.hooks.size >= left }
  } by {
    routes_join(start.class, hooks[..done], now, rest.hooks)
    other = Plan { hooks: hooks[..done] + rest.hooks }
    prove wins(start.class, other.hooks)
      and whole <= cost_of(start.class, other.hooks, :idle_is_free)
  }
}
