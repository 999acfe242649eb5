// What the browser remembers between visits.
import storage
import ./lesson { Lesson }
import ./lessons
import ./record { Record, Stars }

live saved = storage.slot("shadows-skip-class", Record {})

pub live total_stars = lessons.all.sum(lesson => Int(stars(lesson)))
pub live most_stars = 3 * lessons.all.size

pub fn stars(lesson: Lesson) -> Stars { @saved.value.stars(lesson.title, lesson.par) }

pub fn best(lesson: Lesson) -> Int? { @saved.value.best.get(lesson.title) }

pub fn last_opened() -> Int {
  lessons.all.find_where(lesson => lesson.title == @saved.value.last_opened) else 0
}

pub fn note_opened(title: Str) { @saved.change(it => it.last_opened = title) }

pub fn note_win(title: Str, moves: Int) { @saved.change(it => it.note_win(title, moves)) }
