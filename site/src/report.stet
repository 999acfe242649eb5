// What a move did, read from the class before it and the class after it.
import ./class { Class, a_move_shows_afterward }
import ./light { Span }
import ./pairs
import ./room { Role }

// These are all shadows' numbers. The crowded ones overlap another, but a third stops the swap.
pub data Report { escaped: List<Int>, swaps: List<(Int, Int)>, crowded: List<Int> }

// The report has just the escapes, the pairs and the crowds that the rules give the move.
pub fn Report.of(before: Class, after: Class) -> Report {
  spec is_a_move = before.after_move(after.lamp) == after
  claim if is_a_move { tells_escapes(result, before, after, after.owners.size) }
  claim if is_a_move {
    tells_swaps(result, before.wall_after_escapes(after.lamp), after.owners.size)
  }

  claim if is_a_move {
    tells_crowds(result, before.wall_after_escapes(after.lamp), after.owners.size)
  }

  var report = Report { escaped: [], swaps: [], crowded: [] }
  wall = after.wall()
  for shadow, owner in after.owners {
    invariant if is_a_move { tells_escapes(report, before, after, shadow) }
    invariant if is_a_move {
      tells_swaps(report, before.wall_after_escapes(after.lamp), shadow)
    }

    invariant if is_a_move {
      tells_crowds(report, before.wall_after_escapes(after.lamp), shadow)
    }

    proof a_move_shows_afterward(before, after, shadow)

    if owner is none {
      if before.owners[shadow] is not none { report.escaped.push(shadow) }
      continue
    }

    giver = before.owners.find(owner) else panic("a seat got a shadow from nowhere")
    if shadow < giver { report.swaps.push((shadow, giver)) }
    if pairs.is_crowded(wall, shadow) { report.crowded.push(shadow) }
  }

  report
}

// Each of these says that the report is right about the first `count` shadows, and has no others.
spec fn tells_escapes(report: Report, before: Class, after: Class, count: Int) -> Bool {
  every shadow: Int {
    report.escaped.has(shadow)
      == (0 <= shadow < count
        and before.owners.get(shadow) is some(some(_))
        and after.owners.get(shadow) is some(none))
  }
}

spec fn tells_swaps(report: Report, wall: [Span?], count: Int) -> Bool {
  every a: Int {
    every b: Int {
      report.swaps.has((a, b))
        == (0 <= a < count and a < b < wall.size and pairs.are_a_pair(wall, a, b))
    }
  }
}

spec fn tells_crowds(report: Report, wall: [Span?], count: Int) -> Bool {
  every shadow: Int {
    report.crowded.has(shadow)
      == (0 <= shadow < min(count, wall.size) and pairs.is_in_a_crowd(wall, shadow))
  }
}

table described(role: Role) -> Str {
  :pupil   => "An unmarked shadow"
  :truant  => "A truant"
  :teacher => "The teacher’s shadow"
}

// It's in the present tense, so that it serves for a move that's made and for one that's weighed.
pub fn in_words(before: Class, after: Class) -> Text {
  report = Report.of(before, after)
  var sentences = report.escaped.map(shadow => {
    role = before.room.seats[shadow].role
    "{described(role)} slips out from {owner_name(before, shadow)}’s desk."
  })

  for (a, b) in report.swaps { sentences.push("{listed(before, [a, b])} swap shadows.") }

  if not report.crowded.is_empty() {
    sentences.push("{listed(before, report.crowded)} are too crowded to swap.")
  }

  if sentences.is_empty() { "No shadows meet." } else { sentences.join(" ") }
}

fn owner_name(class: Class, shadow: Int) -> Text {
  class.room.seats[class.owners[shadow] else panic("the shadow has no owner")].person.title
}

// The owners of two or more shadows, in the order of their desks, as in "Ada, Ben and Cleo".
fn listed(class: Class, shadows: [Int]) -> Text {
  names = shadows.sorted_by(shadow => class.owners[shadow] else 0).map(it => owner_name(class, it))
  "{names[..names.size - 1].join(", ")} and {names[names.size - 1]}"
}

// Where a shadow is now, as in "with Ben".
pub fn whereabouts(class: Class, shadow: Int) -> Text {
  match class.owners[shadow] {
    none => "outside"
    some(seat) if seat == shadow => "at its own desk"
    some(_) => "with {owner_name(class, shadow)}"
  }
}
