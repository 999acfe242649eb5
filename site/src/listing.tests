import ./helpers { puzzle_titled }
import ./lessons

const registration = "Easy 1; par 2; door 850; hooks 210,420 350,440 *540,470; desks ada,270,165 ms_owl,400,100 ben,530,230 *hana,660,100"

test "a room is written on one line, with stars on its first hook and its truants" {
  expect write("Easy 1", 2, puzzle_titled("Registration").room) == registration
}

test "each lesson's room reads back as it was written" {
  for it in lessons.all {
    expect read(write(it.title, it.par, it.room)) == Puzzle { ..it, note }
  }
}

test "a damaged line isn't read as some other room" {
  (whole, damaged) = each(
    ("; par 2", ""),
    ("par 2", "par two"),
    ("door 850", "door 1850"),
    ("*540", "540"),
    ("210,420", "210,42"),
    ("ada", "ava"),
    ("270,165", "270"),
  )
  expect read(registration.replace(whole, damaged)) is none
}
