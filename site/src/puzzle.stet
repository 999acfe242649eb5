// Anything that can be played: one of the week's lessons, by its place, or a homework room.
import ./homework { Homework, RoomSet }
import ./lesson { Lesson }
import ./lessons
import ./rooms

pub type Puzzle = in_week(Int) | at_home(Homework)

pub fn Puzzle.lesson(self) -> read Lesson {
  match self {
    :in_week(number) => lessons.all[number]
    :at_home(homework) => rooms.find(homework)
  }
}

pub fn Puzzle.homework(self) -> Homework? {
  if self is :at_home(homework) { homework } else { none }
}

pub fn Puzzle.titled(title: Str) -> Puzzle? {
  if lessons.all.find_where(it => it.title == title) is some(number) { return :in_week(number) }
  every_room = RoomSet.all.flat_map(set => set.homework())
  :at_home(try every_room.first_where(it => it.title() == title))
}

// What to open as the page loads, where `link` is what its address has after "?homework=".
pub fn Puzzle.on_arrival(link: Text?, last_opened: Puzzle) -> Puzzle {
  claim every homework: Homework {
    if link == homework.link_name() { result == :at_home(homework) }
  }

  claim result == last_opened or (result is :at_home(homework) and link == homework.link_name())

  name = link else return last_opened
  :at_home(Homework.from_link_name(name) else return last_opened)
}
