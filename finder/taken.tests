import /site/src/lessons
import /site/src/puzzle

fn mirrored(take room: Room) -> Room {
  for edit seat in room.seats { seat.desk.x = 1000 - seat.desk.x }
  for edit hook in room.hooks { hook.x = 1000 - hook.x }
  room.door = puzzle.door(1000 - room.door.right)
  room
}

test "a room is still taken when it's mirrored, renamed, started elsewhere or nudged" {
  var taken = Taken(), room = lessons.all[8].room
  taken.add(room)
  match each(0..4) {
    0 => room = mirrored(room)
    1 => room.seats[0].person = :hana
    2 => room.start = 0
    else => room.seats[0].desk.x += 2
  }

  expect taken.has(room) and not taken.has(lessons.all[9].room)
}
