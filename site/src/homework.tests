test "a room has a title, and a name in links that leads back to it" {
  hard_37 = Homework { set: :hard, number: 37 }
  expect hard_37.title() == "Hard 37" and hard_37.link_name() == "hard-37"
  for it in RoomSet.all.flat_map(set => set.homework()) {
    expect Homework.from_link_name(it.link_name()) == it
  }
}

test "only the exact form of a name leads to a room" {
  name = each(
    "hard-0",
    "hard-101",
    "hard-07",
    "Hard-7",
    "hard-7x",
    "tricky-7",
    "",
    "hard",
    "hard-",
    "hard-+7",
    "hard--7",
    "hard-7-7",
    " hard-7",
    "hard-7 ",
    "hard-7.0",
    "hard-٧",
    "hard-18446744073709551623",
  )
  expect Homework.from_link_name(name) is none
}

test "today's number is 1 on 1 January 2027, and goes round after 100, in both directions" {
  (day, number) = each(
    ("2027-01-01", 1),
    ("2027-01-08", 8),
    ("2027-04-10", 100),
    ("2027-04-11", 1),
    ("2028-03-01", 26),
    ("2026-12-31", 100),
    ("1969-12-31", 81),
    ("9999-12-31", 78),
  )
  expect Date.parse(day).map(it => Int(number_on(it))) == number
}

fn next_after(number: Number, won: [Int]) -> Int? {
  Homework { set: :easy, number }.next_to_win(won).map(it => Int(it.number))
}

test "the next room to win skips those that are won, and goes round from 100 to 1" {
  expect next_after(7, [7]) == 8 and next_after(7, [7, 9, 8]) == 10 and next_after(99, [99]) == 100
  expect next_after(100, [1, 2, 100]) == 3
  every_number = List.filled_by(100, i => i + 1)
  expect next_after(40, every_number.filter(it => it != 39)) == 39
  expect next_after(40, every_number) is none
}
