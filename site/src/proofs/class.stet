part of class

// The same seats have shadows in both classes, though maybe not the same shadows.
pub spec fn have_same_owners(a: Class, b: Class) -> Bool {
  a.room == b.room
    and (every owner in a.owners { owner is none or b.owners.has(owner) })
    and every owner in b.owners { owner is none or a.owners.has(owner) }
}

spec fn are_twins(a: Class, b: Class, shadow: Int, twin: Int) -> Bool {
  0 <= shadow < a.owners.size and 0 <= twin < b.owners.size and a.owners[shadow] == b.owners[twin]
}

// Where a shadow goes depends on who owns it, and not on which shadow it is.
pub proof fn twins_move_together(a: Class, b: Class, hook: Int, shadow: Int, twin: Int) {
  require have_same_owners(a, b) and are_twins(a, b, shadow, twin)
  claim if a.after_move(hook) is some(next_a) and b.after_move(hook) is some(next_b) {
    next_a.owners[shadow] == next_b.owners[twin]
  }

  next_a = a.after_move(hook) else return
  next_b = b.after_move(hook) else return
  (wall_a, wall_b) = (a.wall_after_escapes(hook), b.wall_after_escapes(hook))
  prove every other in 0..wall_a.size {
    if pairs.are_a_pair(wall_a, shadow, other) { next_b.owners[twin] == a.owners[other] }
  } by {
    twin_has_a_partner(a, b, hook, shadow, twin, other)
  }

  prove every other in 0..wall_b.size {
    if pairs.are_a_pair(wall_b, twin, other) { next_a.owners[shadow] == b.owners[other] }
  } by {
    twin_has_a_partner(b, a, hook, twin, shadow, other)
  }
}

proof fn twin_has_a_partner(a: Class, b: Class, hook: Int, shadow: Int, twin: Int, partner: Int) {
  require have_same_owners(a, b) and are_twins(a, b, shadow, twin)
  require 0 <= hook < a.room.hooks.size and 0 <= partner < a.owners.size
  require pairs.are_a_pair(a.wall_after_escapes(hook), shadow, partner)
  claim b.owners.find(a.owners[partner]) is some(other)
    and pairs.are_a_pair(b.wall_after_escapes(hook), twin, other)

  (wall_a, wall_b) = (a.wall_after_escapes(hook), b.wall_after_escapes(hook))
  prove every x in 0..wall_a.size {
    every y in 0..wall_b.size {
      if a.owners[x] == b.owners[y] { wall_a[x] == wall_b[y] }
    }
  }

  prove a.owners[partner] is not none
  other = b.owners.find(a.owners[partner]) else return
  prove pairs.overlap(wall_b, twin, other)
  prove every third in 0..wall_b.size {
    if third != twin and third != other and wall_b[third] is not none {
      not pairs.overlap(wall_b, twin, third) and not pairs.overlap(wall_b, other, third)
    }
  } by {
    prove a.owners.has(b.owners[third])
    if a.owners.find(b.owners[third]) is some(same) {
      prove same != shadow and same != partner
      prove not pairs.overlap(wall_a, shadow, same) and not pairs.overlap(wall_a, partner, same)
    }
  }
}

// Who swapped and who was crowded can be read from the class that a move leaves.
pub proof fn a_move_shows_afterward(before: Class, after: Class, shadow: Int) {
  require 0 <= shadow < after.owners.size

  spec is_a_move = before.after_move(after.lamp) == after
  claim if is_a_move {
    every other in 0..after.owners.size {
      pairs.are_a_pair(before.wall_after_escapes(after.lamp), shadow, other)
        == (other != shadow
          and after.owners[shadow] is not none
          and after.owners[shadow] == before.owners[other])
    }
  }

  claim if is_a_move {
    pairs.is_in_a_crowd(after.wall(), shadow)
      == pairs.is_in_a_crowd(before.wall_after_escapes(after.lamp), shadow)
  }

  if not is_a_move { return }
  prove every a in 0..after.owners.size {
    every b in 0..after.owners.size {
      pairs.overlap(after.wall(), a, b)
        == pairs.overlap(before.wall_after_escapes(after.lamp), a, b)
    }
  } by {
    swaps_keep_the_overlaps(before, after, a, b)
  }
}

// The two shadows of a pair take each other's places, so they still overlap just each other.
proof fn swaps_keep_the_overlaps(before: Class, after: Class, a: Int, b: Int) {
  require before.after_move(after.lamp) == after
  require 0 <= a < after.owners.size and 0 <= b < after.owners.size
  claim pairs.overlap(after.wall(), a, b)
    == pairs.overlap(before.wall_after_escapes(after.lamp), a, b)

  wall = before.wall_after_escapes(after.lamp)
  (from_a, from_b) = (pairs.partner(wall, a) else a, pairs.partner(wall, b) else b)
  prove after.wall()[a] == wall[from_a]
  prove after.wall()[b] == wall[from_b]
  prove (a == b) == (from_a == from_b)
}
