// What the browser remembers between visits.
import storage
import ./homework { RoomSet }
import ./lesson { Lesson }
import ./lessons
import ./puzzle { Puzzle }
import ./record { Record, Stars }
import ./rooms

live saved = storage.slot("shadows-skip-class", Record {})

pub live total_stars = lessons.all.sum(lesson => Int(stars(lesson)))
pub live most_stars = 3 * lessons.all.size

pub fn stars(lesson: Lesson) -> Stars { @saved.value.stars(lesson.title, lesson.par) }

pub fn best(lesson: Lesson) -> Int? { @saved.value.best.get(lesson.title) }

pub fn stars_in(set: RoomSet) -> Int { set.homework().sum(it => Int(stars(rooms.find(it)))) }

// The numbers of the rooms that have ever been won.
pub fn won_in(set: RoomSet) -> List<Int> {
  set.homework().filter(it => best(rooms.find(it)) is not none).map(it => Int(it.number))
}

pub fn last_opened() -> Puzzle { Puzzle.titled(@saved.value.last_opened) else :in_week(0) }

pub fn note_opened(title: Str) { @saved.change(it => it.last_opened = title) }

pub fn note_win(title: Str, moves: Int) { @saved.change(it => it.note_win(title, moves)) }
