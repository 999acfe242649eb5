// A lesson as it's being played: the class, and all that Undo can bring back.
import extra/undo
import ./class { Class }
import ./room { Room }

pub type Attempt { pub readonly class: Class, history: undo.History<Class> }
  // It forgets nothing, since Rewind has to get back out of a dead end however long ago that began.
  claim @history.max_steps == Size.max_items()

pub fn Attempt.new(room: Room) -> Attempt {
  claim result.class == Class(room) and not result.can_undo()

  Attempt { class: Class(room), history: undo.History<Class>.new(max_steps: Size.max_items()) }
}

pub fn Attempt.can_undo(self) -> Bool { @history.can_undo() }

pub fn Attempt.can_restart(self) -> Bool { @class.hangs > 0 }

// Returns false if the move is refused.
pub fn Attempt.hang_lamp(edit self, hook: Int) -> Bool {
  claim match (old @class).after_move(hook) {
    some(moved) => result and @class == moved and after_undo(self) == old @class
    none => not result and identical(self, old self)
  }

  next = @class.after_move(hook) else return false
  @history.record(replace(edit @class, next))
  true
}

// Returns false if there are no moves on the count.
pub fn Attempt.restart(edit self) -> Bool {
  claim result == (old @class.hangs > 0)
  claim if result { @class == Class(old @class.room) } else { identical(self, old self) }

  // A slip of the finger never costs the player their game.
  claim if result { after_undo(self) == old @class }

  if not @can_restart() { return false }
  start = Class(@class.room)
  @history.record(replace(edit @class, start))
  true
}

// Takes back the latest move or Restart, or returns false if there's none.
pub fn Attempt.take_back(edit self) -> Bool { @history.undo(edit @class) }

spec fn after_undo(attempt: Attempt) -> Class {
  var undone = attempt
  _ = undone.take_back()
  undone.class
}
