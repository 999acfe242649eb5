// lessons.tests has the checks of fairness that the rooms share with the lessons.
import codec
import sha256
import ./helpers { every_puzzle, played }
import ./light { Hook }
import ./model { ends, shared_width }
import ./room { Room, Seat }

test "each set has a hundred rooms, which are titled by their numbers" {
  expect all.size == 300
  expect [(RoomSet.easy, 1), (RoomSet.medium, 12), (RoomSet.hard, 100)].map(((set, number)) => {
    find(Homework { set, number }).title
  }) == ["Easy 1", "Medium 12", "Hard 100"]
}

test "each room fits its row of the table" {
  for it in RoomSet.all.flat_map(set => set.homework()) {
    (room, par) = (find(it).room, find(it).par)
    size = (room.seats.size, room.hooks.size, room.seats.count(seat => seat.role == :truant))
    match it.set {
      :easy => expect size == (5, 4, 1) and 3 <= par <= 4
      :medium => expect size == (6, 5, 2) and 5 <= par <= 7
      :hard => expect (size == (7, 5, 2) or size == (7, 5, 3)) and par >= 8
    }
  }
}

test "each room can be won, and its par is the fewest moves, by the search and by the plain model" {
  set_time_limit(120s)
  for it in all.chunks(25).list()[each(0..12)] {
    expect solver.shortest_route(Class(it.room))?.size == it.par
    expect model.hangs_to_win(it.room).get(model.opening(it.room)) == it.par
  }
}

test "desks are 100 apart in a row, and 80 apart in neighboring rows" {
  rows = [lesson.back, lesson.middle, lesson.front]
  for it in all {
    desks =
      it.room.seats.map(seat => (seat.desk.x, rows.find(seat.desk.depth) else panic("no row")))
    for i, (x, row) in desks {
      for (other_x, other_row) in desks[..i] {
        expect (x - other_x).abs() >= [100, 80, 0][(row - other_row).abs()]
      }
    }
  }
}

// Where the desks are, measured from the first of them, as seen from each end of the wall.
fn arrangements(room: Room) -> List<List<(Int, Int)>> {
  [1, -1].map(way => {
    places = room.seats.map(seat => (way * seat.desk.x, Int(seat.desk.depth))).sorted()
    places.map(((x, depth)) => (x - places[0].0, depth))
  })
}

// This asks more than the rules do. It leaves out the people, the hooks and the door, so no change
// to those can pass a room off as new.
test "every room's arrangement of desks is its own, even when mirrored or slid along the wall" {
  var seen = Set.of(lessons.all.flat_map(it => arrangements(it.room)))
  for it in all {
    expect not arrangements(it.room).any(places => seen.has(places))
    for places in arrangements(it.room) { seen.add(places) }
  }
}

test "Hard 37 is the room on its line of the list" {
  expect find(Homework { set: :hard, number: 37 }).room == Room {
    seats: [
      lesson.pupil(:hana, 220, 100),
      lesson.pupil(:ada, 370, 165),
      lesson.teacher(470, 230),
      lesson.truant(:dev, 510, 100),
      lesson.truant(:ben, 570, 230),
      lesson.pupil(:cleo, 650, 165),
      lesson.pupil(:gus, 790, 100),
    ],
    hooks: lesson.hooks([(310, 470), (450, 420), (600, 430), (720, 450), (830, 440)]),
    start: 4,
    door: lesson.door(850),
  }
}

// If this fails, put rooms.txt back. People have links to these rooms, and scores in them.
test "the rooms are the ones that were first published" {
  expect codec.hex(sha256.sha256(listed))
    == "226a7efdc4d672e1d960b38648aeaafc2b7a798038652826c90265ec3bdd2f7c"
}

// What a desk's shadow runs into from a hook: the door, or else the shadows that stay on the wall.
fn meets(room: Room, hook: Hook, seat: Seat) -> List<Text> {
  door = (F64(room.door.left), F64(room.door.right))
  staying = room.seats.filter(it => shared_width(ends(hook, it.desk), door) < 0.0)
  if not staying.has(seat) { return ["door"] }
  own = ends(hook, seat.desk)
  met = staying.filter(it => it != seat and shared_width(ends(hook, it.desk), own) > 0.0)
  met.map(it => Text(it.role.name)).sorted()
}

// Two rooms can differ in this and still play alike, as the next test shows.
test "any two rooms differ in what some desk's shadow runs into" {
  plots = every_puzzle().map(it => {
    room = it.room
    desks = room.seats.map(seat => {
      (Int(seat.role), room.hooks.map(hook => meets(room, hook, seat)).sorted())
    })

    desks.sorted()
  })

  expect Set.of(plots).size == 315
}

// For each desk, what every move from every position does there: whether its shadow leaves or is
// swapped, and the role of the one that it's left with. The desks are in no particular order.
fn fates(room: Room) -> List<List<(Bool, Int)>> {
  var desks = List.filled(room.seats.size, List<(Bool, Int)>())
  for _, hooks in model.every_position(room) {
    before = played(Class(room), hooks)
    for hook in 0..room.hooks.size {
      after = before.after_move(hook) else before
      for desk in 0..desks.size {
        shadow = after.owners.find(desk)
        desks[desk].push(
          (shadow != before.owners.find(desk), shadow.map(it => Int(room.seats[it].role)) else -1)
        )
      }
    }
  }

  desks.sorted()
}

// A mirror leaves the shadows meeting as they did, and numbers the hooks from the other end.
fn mirrored(room: Room) -> Room {
  Room { ..room, hooks: room.hooks.reversed(), start: room.hooks.size - 1 - room.start }
}

test "just seven pairs of rooms have the same escapes, swaps and endings, as they are or mirrored" {
  set_time_limit(120s)
  puzzles = every_puzzle()
  games = puzzles.map(it => fates(it.room))
  var alike = List<Text>()
  for i, first in puzzles {
    in_mirror = fates(mirrored(first.room))
    for j in i + 1..puzzles.size {
      if games[j] == games[i] or games[j] == in_mirror {
        alike.push("{first.title}, {puzzles[j].title}")
      }
    }
  }

  expect alike == [
    "Easy 2, Easy 31",
    "Easy 71, Easy 89",
    "Medium 52, Medium 55",
    "Medium 79, Medium 99",
    "Hard 2, Hard 10",
    "Hard 58, Hard 70",
    "Hard 89, Hard 91",
  ]
}
