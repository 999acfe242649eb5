// What makes the lessons and the homework rooms fair, and how far they differ from each other.
import ./class { Class }
import ./helpers { every_puzzle, try_every_move }
import ./lessons
import ./light { Desk, Hook }
import ./model { ends, shared_width }
import ./pairs
import ./puzzle
import ./room { Room, Seat }
import ./rooms

fn every_room() -> List<Room> { every_puzzle().map(it => it.room) }

test "each room has one teacher, a truant, and nobody twice" {
  for room in every_room() {
    expect room.seats.count(seat => seat.role == :teacher) == 1
    expect room.seats.any(seat => seat.role == :truant)
    expect Set.of(room.seats.map(seat => seat.person)).size == room.seats.size
  }
}

test "nothing is waiting to happen when a lesson or room starts" {
  for room in every_room() {
    wall = Class(room).wall()
    for shadow, span in wall {
      expect span.map(it => it.touches(room.door)) == false
      expect pairs.partner(wall, shadow) is none
    }
  }
}

test "every shadow is on the wall, and the eye can tell whether it meets another or the door" {
  for room in every_room() {
    for hook in room.hooks {
      shadows = room.seats.map(seat => ends(hook, seat.desk))
      for i, shadow in shadows {
        expect 0.0 < shadow.0 and shadow.1 < 1000.0
        for other in shadows[..i] + [(F64(room.door.left), F64(room.door.right))] {
          expect shared_width(shadow, other).abs() >= 8.0
        }
      }
    }
  }
}

fn shift(from: Hook, to: Hook, desk: Desk) -> F64 {
  (before, after) = (ends(from, desk), ends(to, desk))
  (after.0 + after.1 - before.0 - before.1).abs() / 2.0
}

test "every move shifts and resizes every shadow, and shifts a nearer row's further" {
  for room in every_room() {
    expect room.seats.any(seat => seat.desk.depth == puzzle.front)
    for i, from in room.hooks {
      for to in room.hooks[..i] {
        expect from.depth != to.depth
        for seat in room.seats {
          expect shift(from, to, seat.desk) > 9.9
          for other in room.seats {
            if seat.desk.depth > other.desk.depth {
              expect shift(from, to, seat.desk) > shift(from, to, other.desk)
            }
          }
        }
      }
    }
  }
}

test "hooks are numbered from left to right, with room for a finger on each" {
  for room in every_room() {
    for i in 1..room.hooks.size { expect room.hooks[i].x - room.hooks[i - 1].x >= 100 }
  }
}

test "in homework, desks are 100 apart in a row, and 80 apart in neighboring rows" {
  rows = [puzzle.back, puzzle.middle, puzzle.front]
  for it in rooms.all {
    desks =
      it.room.seats.map(seat => (seat.desk.x, rows.find(seat.desk.depth) else panic("no row")))
    for i, (x, row) in desks {
      for (other_x, other_row) in desks[..i] {
        expect (x - other_x).abs() >= [100, 80, 0][(row - other_row).abs()]
      }
    }
  }
}

// Where the desks are, measured from the first of them, as seen from each end of the wall.
fn arrangements(room: Room) -> List<List<(Int, Int)>> {
  [1, -1].map(way => {
    places = room.seats.map(seat => (way * seat.desk.x, Int(seat.desk.depth))).sorted()
    places.map(((x, depth)) => (x - places[0].0, depth))
  })
}

// This asks more than the rules do. It leaves out the people, the hooks and the door, so no change
// to those can pass a room off as new.
test "every homework room's arrangement of desks is its own, even mirrored or slid along the wall" {
  var seen = Set.of(lessons.all.flat_map(it => arrangements(it.room)))
  for it in rooms.all {
    expect not arrangements(it.room).any(places => seen.has(places))
    for places in arrangements(it.room) { seen.add(places) }
  }
}

// What a desk's shadow runs into from a hook: the door, or else the shadows that stay on the wall.
fn meets(room: Room, hook: Hook, seat: Seat) -> List<Text> {
  door = (F64(room.door.left), F64(room.door.right))
  staying = room.seats.filter(it => shared_width(ends(hook, it.desk), door) < 0.0)
  if not staying.has(seat) { return ["door"] }
  own = ends(hook, seat.desk)
  met = staying.filter(it => it != seat and shared_width(ends(hook, it.desk), own) > 0.0)
  met.map(it => Text(it.role.name)).sorted()
}

// Two rooms can differ in this and still play alike, as the next test shows.
test "any two rooms differ in what some desk's shadow runs into" {
  plots = every_puzzle().map(it => {
    room = it.room
    desks = room.seats.map(seat => {
      (Int(seat.role), room.hooks.map(hook => meets(room, hook, seat)).sorted())
    })

    desks.sorted()
  })

  expect Set.of(plots).size == 315
}

// For each desk, what every move from every position does there: whether its shadow leaves or is
// swapped, and the role of the one that it's left with. The desks are in no particular order.
fn fates(room: Room) -> List<List<(Bool, Int)>> {
  var desks = List.filled(room.seats.size, List<(Bool, Int)>())
  try_every_move(room, (stop, _, next) => {
    after = next else stop.class
    for desk in 0..desks.size {
      shadow = after.owners.find(desk)
      role = shadow.map(it => Int(room.seats[it].role)) else -1
      desks[desk].push((shadow != stop.class.owners.find(desk), role))
    }
  })

  desks.sorted()
}

// A mirror leaves the shadows meeting as they did, and numbers the hooks from the other end.
fn mirrored(room: Room) -> Room {
  Room { ..room, hooks: room.hooks.reversed(), start: room.hooks.size - 1 - room.start }
}

test "just seven pairs of rooms have the same escapes, swaps and endings, as they are or mirrored" {
  set_time_limit(120s)
  puzzles = every_puzzle()
  games = puzzles.map(it => fates(it.room))
  var alike = List<Text>()
  for i, first in puzzles {
    in_mirror = fates(mirrored(first.room))
    for j in i + 1..puzzles.size {
      if games[j] == games[i] or games[j] == in_mirror {
        alike.push("{first.title}, {puzzles[j].title}")
      }
    }
  }

  expect alike == [
    "Easy 2, Easy 31",
    "Easy 71, Easy 89",
    "Medium 52, Medium 55",
    "Medium 79, Medium 99",
    "Hard 2, Hard 10",
    "Hard 58, Hard 70",
    "Hard 89, Hard 91",
  ]
}
