// Which puzzle is meant: one of the week's lessons, by its place, or a homework room.
import ./homework { Homework, RoomSet }
import ./lessons
import ./puzzle { Puzzle }
import ./rooms

pub type PuzzleId = in_week(Int) | at_home(Homework)

pub fn PuzzleId.puzzle(self) -> read Puzzle {
  match self {
    :in_week(number) => lessons.all[number]
    :at_home(homework) => rooms.find(homework)
  }
}

pub fn PuzzleId.homework(self) -> Homework? {
  if self is :at_home(homework) { homework } else { none }
}

pub fn PuzzleId.titled(title: Str) -> PuzzleId? {
  if lessons.all.find_where(it => it.title == title) is some(number) { return :in_week(number) }
  all_homework = RoomSet.all.flat_map(set => set.homework())
  :at_home(try all_homework.first_where(it => it.title() == title))
}

// What to open as the page loads, where `link` is what its address has after "?homework=".
pub fn PuzzleId.on_arrival(link: Text?, last_opened: PuzzleId) -> PuzzleId {
  claim every homework: Homework {
    if link == homework.link_name() { result == :at_home(homework) }
  }

  claim result == last_opened or (result is :at_home(homework) and link == homework.link_name())

  name = link else return last_opened
  :at_home(Homework.from_link_name(name) else return last_opened)
}
