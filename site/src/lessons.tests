import ./class { Class }
import ./helpers { every_puzzle, puzzle_titled }
import ./light { Desk, Hook }
import ./model { ends, shared_width }
import ./pairs
import ./solver

// The homework has to be as fair as the lessons.
fn every_room() -> List<Room> { every_puzzle().map(it => it.room) }

fn shift(from: Hook, to: Hook, desk: Desk) -> F64 {
  (before, after) = (ends(from, desk), ends(to, desk))
  (after.0 + after.1 - before.0 - before.1).abs() / 2.0
}

test "each par is the fewest moves that win" {
  for it in all { expect solver.shortest_route(Class(it.room))?.size == it.par }
  for it in all {
    expect model.hangs_to_win(it.room).get(model.opening(it.room)) == it.par
  }
}

test "each room has one teacher, a truant, and nobody twice" {
  for room in every_room() {
    expect room.seats.count(seat => seat.role == :teacher) == 1
    expect room.seats.any(seat => seat.role == :truant)
    expect Set.of(room.seats.map(seat => seat.person)).size == room.seats.size
  }
}

test "nothing is waiting to happen when a lesson starts" {
  for room in every_room() {
    wall = Class(room).wall()
    for shadow, span in wall {
      expect span.map(it => it.touches(room.door)) == false
      expect pairs.partner(wall, shadow) is none
    }
  }
}

test "every shadow is on the wall, and the eye can tell whether it meets another or the door" {
  for room in every_room() {
    for hook in room.hooks {
      shadows = room.seats.map(seat => ends(hook, seat.desk))
      for i, shadow in shadows {
        expect 0.0 < shadow.0 and shadow.1 < 1000.0
        for other in shadows[..i] + [(F64(room.door.left), F64(room.door.right))] {
          expect shared_width(shadow, other).abs() >= 8.0
        }
      }
    }
  }
}

test "every move shifts and resizes every shadow, and shifts a nearer row's further" {
  for room in every_room() {
    expect room.seats.any(seat => seat.desk.depth == front)
    for i, from in room.hooks {
      for to in room.hooks[..i] {
        expect from.depth != to.depth
        for seat in room.seats {
          expect shift(from, to, seat.desk) > 9.9
          for other in room.seats {
            if seat.desk.depth > other.desk.depth {
              expect shift(from, to, seat.desk) > shift(from, to, other.desk)
            }
          }
        }
      }
    }
  }
}

test "hooks are numbered from left to right, with room for a finger on each" {
  for room in every_room() {
    for i in 1..room.hooks.size { expect room.hooks[i].x - room.hooks[i - 1].x >= 100 }
  }
}

test "there are three lessons for each of five days, and no two share a title" {
  expect all.size == days.size * per_day and Set.of(all.map(it => it.title)).size == 15
}

// Whether some first move would free every truant, if only the teacher's shadow didn't go too.
fn has_tempting_move(title: Str) -> Bool {
  room = puzzle_titled(title).room
  for hook in 0..room.hooks.size {
    next = Class(room).after_move(hook) else continue
    staying = List.filled_by(room.seats.size, i => i).filter(i => next.owners[i] is not none)
    if staying.all(shadow => room.seats[shadow].role == :pupil) { return true }
  }

  false
}

test "the notes that promise a tempting first move are right" {
  expect has_tempting_move("Fire Drill") and has_tempting_move("Long Division")
  expect not has_tempting_move("Registration")
}
