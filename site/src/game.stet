// The game in hand. Every change to it goes through this file.
import ./attempt { Attempt }
import ./hand
import ./lessons
import ./link
import ./motion
import ./progress
import ./puzzle_id { PuzzleId }
import ./replay { Replay }
import ./solver
import ./sound
import ./tune

const opening_words =
  "Point at a hook or drag the lamp to see what would happen. Click or let go to hang it."

pub var puzzle_id = link.first_id()
var attempt = Attempt(link.first_id().puzzle().room, link.first_id().puzzle().par)

// A line about the last thing that happened.
pub var news: Text = if link.is_broken() {
  "That link doesn’t lead to any homework."
} else {
  opening_words
}

pub var hinted_hook: Int? = none

pub live puzzle = @puzzle_id.puzzle()
pub live tally = @attempt.tally
pub live class = @tally.class
pub live can_undo = @attempt.can_undo()
pub live can_restart = @attempt.can_restart()

// What a win's card leads on to.
pub live next_id: PuzzleId? = match @puzzle_id {
  :in_week(number) if number + 1 < lessons.all.size => PuzzleId.in_week(number + 1)
  :in_week(_) => none
  :at_home(homework) =>
    homework.next_to_win(progress.won_in(homework.set)).map(it => PuzzleId.at_home(it))
}

live route = solver.shortest_route(@class)
pub live is_stuck = @class.outcome() == :playing and @route is none
pub live can_hint = @class.outcome() == :playing and not @is_stuck

// A room that a link has opened is the one to reopen on, as if it had been chosen.
task note_arrival {
  if @puzzle_id is :at_home(_) { progress.note_opened(@puzzle.title) }
}

// Choosing what's being played doesn't throw its moves away.
pub fn choose(chosen: PuzzleId) {
  if chosen != @puzzle_id or @class.outcome() != :playing { open(chosen) }
}

pub fn open(chosen: PuzzleId) {
  @puzzle_id = chosen
  progress.note_opened(@puzzle.title)
  @attempt = Attempt(@puzzle.room, @puzzle.par)
  start_turn(opening_words)
}

pub fn restart() {
  // The best scores are in storage, so no way of going back can change one.
  claim never uses Storage

  if @attempt.restart() { start_turn("Back to the start. Undo takes that back.") }
}

pub fn hang_lamp(hook: Int) {
  before = copy @tally
  if not @attempt.hang_lamp(hook) { return }
  start_turn(before.words_for(@tally))
  replay = Replay.of(before.class, @class)
  motion.start_replay(replay)
  sound.play(tune.for_move(replay))
  if @tally.outcome() == :won { progress.note_win(@puzzle.title, @tally.moves) }
}

pub fn take_back() {
  claim never uses Storage

  if @attempt.take_back() { start_turn("The lamp is back on hook {@class.lamp + 1}.") }
}

// Takes back moves until the puzzle can be won again.
pub fn rewind() {
  claim never uses Storage

  while @route is none and @can_undo { take_back() }
}

pub fn give_hint() {
  best = @tally.best_route() else return
  hook = best.hooks.first() else return
  start_turn(
    "Try hook {hook + 1}. You can win in {best.cost.with_noun("more move", "more moves")}."
  )
  @hinted_hook = hook
}

// Puts these words in the caption, in place of any forecast, and leaves the game as it is.
pub fn announce(words: Str) {
  @news = words
  hand.let_go()
}

// Clears away whatever belonged to the last turn.
fn start_turn(words: Str) {
  @news = words
  @hinted_hook = none
  motion.stop_replay()
  sound.hush()
  hand.let_go()
}
