// What the browser remembers between visits.
import storage
import ./homework { RoomSet }
import ./lessons
import ./puzzle { Puzzle }
import ./puzzle_id { PuzzleId }
import ./record { Record, Stars }
import ./rooms

live saved = storage.slot("shadows-skip-class", Record {})

pub live total_stars = lessons.all.sum(lesson => Int(stars(lesson)))
pub live most_stars = 3 * lessons.all.size

pub fn stars(puzzle: Puzzle) -> Stars { @saved.value.stars(puzzle.title, puzzle.par) }

pub fn best(puzzle: Puzzle) -> Int? { @saved.value.best.get(puzzle.title) }

pub fn stars_in(set: RoomSet) -> Int { set.homework().sum(it => Int(stars(rooms.find(it)))) }

// The numbers of the rooms that have ever been won.
pub fn won_in(set: RoomSet) -> List<Int> {
  set.homework().filter(it => best(rooms.find(it)) is not none).map(it => Int(it.number))
}

pub fn last_opened() -> PuzzleId { PuzzleId.titled(@saved.value.last_opened) else :in_week(0) }

pub fn note_opened(title: Str) { @saved.change(it => it.last_opened = title) }

pub fn note_win(title: Str, moves: Int) { @saved.change(it => it.note_win(title, moves)) }
