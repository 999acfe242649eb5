// The game in hand. Every change to it goes through this file.
import extra/undo
import ./class { Class }
import ./hand
import ./lessons
import ./motion
import ./progress
import ./report

const opening_words =
  "Point at a hook or drag the lamp to see what would happen. Click or let go to hang it."

pub var lesson_number = progress.last_opened()
pub var class = Class(lessons.all[progress.last_opened()].room)
var history = undo.History<Class>.new()

// A line about the last thing that happened.
pub var news = opening_words

pub live lesson = lessons.all[@lesson_number]
pub live can_undo = @history.can_undo()
pub live has_next_lesson = @lesson_number + 1 < lessons.all.size

pub fn open_lesson(number: Int) {
  @lesson_number = number
  progress.note_opened(@lesson.title)
  restart()
}

pub fn restart() {
  @class = Class(@lesson.room)
  @history.clear()
  motion.stop_replay()
  hand.let_go()
  @news = opening_words
}

pub fn hang_lamp(hook: Int) {
  next = @class.after_move(hook) else return
  @news = report.in_words(@class, next)
  @history.record(@class)
  motion.replay_move(@class, next)
  @class = next
  hand.let_go()
  if @class.outcome() == :won { progress.note_win(@lesson.title, @class.moves) }
}

pub fn take_back() {
  if not @history.undo(edit @class) { return }
  @news = "The lamp is back on hook {@class.lamp + 1}."
  motion.stop_replay()
  hand.let_go()
}
