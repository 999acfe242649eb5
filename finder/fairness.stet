// What it takes for a room to be as fair as the lessons.
import /site/src/class { Class }
import /site/src/light { Desk, Hook, Span }
import /site/src/pairs
import /site/src/puzzle { back, front, middle }
import /site/src/room { Room }

// The rules ask for 8. The rest is so that no room is fair only by rounding.
const clearance = 8.5

// In the lessons, no move shifts a shadow by less.
const least_shift = 10.0

// How many things are wrong with the room, so that a search can tell when it's getting closer.
pub fn faults(room: Room) -> Int {
  desks = room.seats.map(seat => seat.desk)
  var count = [back, middle, front].count(row => desks.all(it => it.depth != row))
  for i, desk in desks { count += desks[..i].count(it => not are_apart(it, desk)) }
  for i, hook in room.hooks {
    count += close_calls(hook, desks, room.door)
    count += room.hooks[..i].count(it => not is_fair_move(it, hook, desks))
  }

  count + waiting_shadows(Class(room))
}

fn are_apart(a: Desk, b: Desk) -> Bool {
  (across, deep) = ((a.x - b.x).abs(), (a.depth - b.depth).abs())
  if deep == 0 { across >= 100 } else { across >= 80 or deep == front - back }
}

fn ends(span: Span) -> (F64, F64) {
  (F64(span.left) / F64(span.per), F64(span.right) / F64(span.per))
}

fn is_close_call(a: Span, b: Span) -> Bool {
  (first, second) = (ends(a), ends(b))
  (min(first.1, second.1) - max(first.0, second.0)).abs() < clearance
}

fn close_calls(hook: Hook, desks: [Desk], door: Span) -> Int {
  var count = 0
  for i, desk in desks {
    shadow = light.cast(hook, desk)
    (left, right) = ends(shadow)
    if left < clearance or right > F64(light.wall_width) - clearance { count += 1 }
    if is_close_call(shadow, door) { count += 1 }
    count += desks[..i].count(it => is_close_call(shadow, light.cast(hook, it)))
  }

  count
}

fn shift(from: Hook, to: Hook, desk: Desk) -> F64 {
  (before, after) = (ends(light.cast(from, desk)), ends(light.cast(to, desk)))
  (after.0 + after.1 - before.0 - before.1).abs() / 2.0
}

// Two hooks at different depths give every shadow a different size.
fn is_fair_move(from: Hook, to: Hook, desks: [Desk]) -> Bool {
  if (from.x - to.x).abs() < 100 or from.depth == to.depth { return false }
  desks.all(near => {
    moved = shift(from, to, near)
    moved >= least_shift
      and desks.all(far => far.depth >= near.depth or moved > shift(from, to, far) + 1.0)
  })
}

// How many shadows are at the door, or in a pair.
fn waiting_shadows(class: Class) -> Int {
  wall = class.wall_after_escapes(class.lamp)
  var count = 0
  for shadow, span in wall {
    if span is none or pairs.partner(wall, shadow) is not none { count += 1 }
  }

  count
}
