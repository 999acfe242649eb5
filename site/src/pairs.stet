// Which shadows swap. A wall has each shadow's span, or none for one that isn't on it.
import ./light { Span }

// Two shadows overlap if both are on the wall, and each starts before the other ends. So meeting at
// an edge doesn't count. The rules below call none of the code, so that no slip can change both.
pub spec fn overlap(wall: [Span?], a: Int, b: Int) -> Bool {
  a != b
    and wall[a] is some(first)
    and wall[b] is some(second)
    and first.left * second.per < second.right * first.per
    and second.left * first.per < first.right * second.per
}

// The rule in the brief's words: they overlap each other, and no third.
pub spec fn are_a_pair(wall: [Span?], a: Int, b: Int) -> Bool {
  overlap(wall, a, b) and every third in 0..wall.size {
    third == a or third == b or not (overlap(wall, a, third) or overlap(wall, b, third))
  }
}

// It overlaps another, but is in no pair.
pub spec fn is_in_a_crowd(wall: [Span?], shadow: Int) -> Bool {
  (any other in 0..wall.size { overlap(wall, shadow, other) })
    and every other in 0..wall.size { not are_a_pair(wall, shadow, other) }
}

fn are_overlapping(wall: [Span?], a: Int, b: Int) -> Bool {
  require 0 <= a < wall.size and 0 <= b < wall.size
  claim result == overlap(wall, a, b)

  first = wall[a] else return false
  second = wall[b] else return false
  a != b and first.overlaps(second)
}

// The shadow that overlaps this one, if there's just one.
fn only_neighbor(wall: [Span?], shadow: Int) -> Int? {
  require 0 <= shadow < wall.size
  claim if result is some(found) { 0 <= found < wall.size }
  claim every other in 0..wall.size {
    (result == other)
      == (overlap(wall, shadow, other)
        and every third in 0..wall.size { third == other or not overlap(wall, shadow, third) })
  }

  var found: Int? = none
  for other in 0..wall.size {
    invariant if found is some(earlier) { 0 <= earlier < other }
    invariant every seen in 0..other { overlap(wall, shadow, seen) == (found == seen) }

    if not are_overlapping(wall, shadow, other) { continue }
    if found is not none { return none }
    found = other
  }

  found
}

// The shadow that this one swaps with.
pub fn partner(wall: [Span?], shadow: Int) -> Int? {
  require 0 <= shadow < wall.size
  claim if result is some(found) { 0 <= found < wall.size }
  claim every other in 0..wall.size { (result == other) == are_a_pair(wall, shadow, other) }

  other = try only_neighbor(wall, shadow)
  if only_neighbor(wall, other) == shadow { other } else { none }
}

// Whether this shadow overlaps another, but a third stops the swap.
pub fn is_crowded(wall: [Span?], shadow: Int) -> Bool {
  require 0 <= shadow < wall.size
  claim result == is_in_a_crowd(wall, shadow)

  for other in 0..wall.size {
    if are_overlapping(wall, shadow, other) { return partner(wall, shadow) is none }
  }

  false
}
