// fairness.tests checks that each room is fair, and unlike the others.
import codec
import sha256
import ./model
import ./room { Room }

test "each set has a hundred rooms, which are titled by their numbers" {
  expect all.size == 300
  expect [(RoomSet.easy, 1), (RoomSet.medium, 12), (RoomSet.hard, 100)].map(((set, number)) => {
    find(Homework { set, number }).title
  }) == ["Easy 1", "Medium 12", "Hard 100"]
}

test "each room fits its row of the table" {
  for it in RoomSet.all.flat_map(set => set.homework()) {
    (room, par) = (find(it).room, find(it).par)
    size = (room.seats.size, room.hooks.size, room.seats.count(seat => seat.role == :truant))
    match it.set {
      :easy => expect size == (5, 4, 1) and 3 <= par <= 4
      :medium => expect size == (6, 5, 2) and 5 <= par <= 7
      :hard => expect (size == (7, 5, 2) or size == (7, 5, 3)) and par >= 8
    }
  }
}

test "each room can be won, and its par is the fewest moves, by the search and by the plain model" {
  set_time_limit(120s)
  for it in all.chunks(25).list()[each(0..12)] {
    expect solver.shortest_route(Class(it.room))?.size == it.par
    expect model.hangs_to_win(it.room).get(model.opening(it.room)) == it.par
  }
}

test "Hard 37 is the room on its line of the list" {
  expect find(Homework { set: :hard, number: 37 }).room == Room {
    seats: [
      puzzle.pupil(:hana, 220, 100),
      puzzle.pupil(:ada, 370, 165),
      puzzle.teacher(470, 230),
      puzzle.truant(:dev, 510, 100),
      puzzle.truant(:ben, 570, 230),
      puzzle.pupil(:cleo, 650, 165),
      puzzle.pupil(:gus, 790, 100),
    ],
    hooks: puzzle.hooks([(310, 470), (450, 420), (600, 430), (720, 450), (830, 440)]),
    start: 4,
    door: puzzle.door(850),
  }
}

// If this fails, put rooms.txt back. People have links to these rooms, and scores in them.
test "the rooms are the ones that were first published" {
  expect codec.hex(sha256.sha256(listed))
    == "226a7efdc4d672e1d960b38648aeaafc2b7a798038652826c90265ec3bdd2f7c"
}
