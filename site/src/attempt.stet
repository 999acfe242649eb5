// A puzzle as it's being played: the class, its count of moves, and all that Undo can bring back.
import extra/undo
import ./room { Room }
import ./tally { Tally }

pub type Attempt { pub readonly tally: Tally, history: undo.History<Tally> }
  // It forgets nothing, since Rewind has to get back out of a dead end however long ago that began.
  claim @history.max_steps == Size.max_items()

pub fn Attempt.new(room: Room, par: Int) -> Attempt {
  claim result.tally == Tally(room, par) and not result.can_undo()

  history = undo.History<Tally>.new(max_steps: Size.max_items())
  Attempt { tally: Tally(room, par), history }
}

pub fn Attempt.can_undo(self) -> Bool { @history.can_undo() }

pub fn Attempt.can_restart(self) -> Bool { @tally.class.hangs > 0 }

// Returns false if the move is refused.
pub fn Attempt.hang_lamp(edit self, hook: Int) -> Bool {
  claim match (old @tally).after_move(hook) {
    some(moved) => result and @tally == moved and after_undo(self) == old @tally
    none => not result and identical(self, old self)
  }

  next = @tally.after_move(hook) else return false
  @history.record(replace(edit @tally, next))
  true
}

// Returns false if the lamp hasn't been hung yet.
pub fn Attempt.restart(edit self) -> Bool {
  claim result == (old @tally.class.hangs > 0)
  claim if result {
    @tally == Tally(old @tally.class.room, old @tally.par)
  } else {
    identical(self, old self)
  }

  // A slip of the finger never costs the player their game.
  claim if result { after_undo(self) == old @tally }

  if not @can_restart() { return false }
  start = Tally(@tally.class.room, @tally.par)
  @history.record(replace(edit @tally, start))
  true
}

// Takes back the latest move or Restart, or returns false if there's none.
pub fn Attempt.take_back(edit self) -> Bool { @history.undo(edit @tally) }

spec fn after_undo(attempt: Attempt) -> Tally {
  var undone = attempt
  _ = undone.take_back()
  undone.tally
}
