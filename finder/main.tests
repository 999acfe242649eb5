test "a room that's found fits its plan, and is the same every time" {
  (index, par) = each((0, 3), (99, 4))
  line = find(plans[0], index)
  found = listing.read(line) else panic("it can't be read")
  expect found.title == "Easy {index + 1}" and found.par == par and find(plans[0], index) == line
  expect found.room.seats.size == 5 and found.room.hooks.size == 4
  expect solver.shortest_route(Class(found.room))?.size == par and fairness.faults(found.room) == 0
}
