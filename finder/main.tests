import /site/src/rooms

test "a room that's found fits its plan, and is the same every time until it's taken" {
  (index, par) = each((0, 3), (99, 4))
  var taken = Taken()
  room = find(plans[0], index, taken)
  expect room.seats.size == 5 and room.hooks.size == 4 and fairness.faults(room) == 0
  expect solver.shortest_route(Class(room))?.size == par and find(plans[0], index, taken) == room
  taken.add(room)
  expect not taken.has(find(plans[0], index, taken))
}

test "the finder still begins with the room that's listed first" {
  expect find(plans[0], 0, Taken()) == rooms.all[0].room
}
