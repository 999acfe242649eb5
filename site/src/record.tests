test "par earns three stars, up to two moves over earns two, and any other win earns one" {
  expect [5, 6, 7, 8, 40].map(moves => stars_for(moves, 5)) == [3, 2, 2, 1, 1]
}

test "only the best win counts, and a lesson that hasn't been won has no stars" {
  var record = Record {}
  for moves in [9, 6, 12] { record.note_win("Drama", moves) }
  expect record.stars("Drama", 5) == 2 and record.stars("Assembly", 5) == 0
}

test "a win leaves every other lesson as it was, whether won or not" {
  var record = Record { last_opened: "Assembly" }
  record.note_win("Excused", 9)
  record.note_win("Drama", 6)
  expect record.best.keys() == ["Excused", "Drama"] and record.best.values() == [9, 6]
  expect record.last_opened == "Assembly"
}
