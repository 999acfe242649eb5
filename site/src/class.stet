// The rules of the game. Shadows and seats are both numbered, and shadow n starts at seat n.
import ./light { Span }
import ./pairs
import ./room { Room }

part proofs/class

pub type Outcome = playing | won | teacher_left

// A room at some point in a game. No shadow's position is stored, so none can disagree with the
// lamp and its owner's desk.
pub type Class {
  pub readonly room: Room,
  pub readonly lamp: Int,
  // The seat that owns each shadow, or none once that shadow has escaped.
  pub readonly owners: List<Int?>,
  // How often the lamp has been hung. tally.stet says which of those are counted as moves.
  pub readonly hangs: Int,
}
  claim 0 <= @lamp < @room.hooks.size
  claim @owners.size == @room.seats.size
  claim every owner in @owners {
    if owner is some(seat) { 0 <= seat < @room.seats.size }
  }
  // Nobody has two shadows.
  claim every a in 0..@owners.size {
    every b in 0..@owners.size { a == b or @owners[a] is none or @owners[a] != @owners[b] }
  }

pub fn Class.new(take room: Room) -> Class {
  claim result.room == room and result.lamp == room.start and result.hangs == 0
  claim every shadow in 0..room.seats.size { result.owners[shadow] == shadow }

  owners: List<Int?> = List.filled_by(room.seats.size, seat => some(seat))
  Class { lamp: room.start, room, owners, hangs: 0 }
}

// Where a shadow would fall with the lamp on this hook, or none if it has escaped.
fn Class.falls_at(self, hook: Int, shadow: Int) -> Span? {
  require 0 <= hook < @room.hooks.size and 0 <= shadow < @owners.size

  light.cast(@room.hooks[hook], @room.seats[try @owners[shadow]].desk)
}

// Where each shadow is now.
pub fn Class.wall(self) -> List<Span?> {
  claim result.size == @owners.size
  claim every shadow, owner in @owners {
    result[shadow] == owner.map(seat => light.cast(@room.hooks[@lamp], @room.seats[seat].desk))
  }

  List.filled_by(@owners.size, shadow => @falls_at(@lamp, shadow))
}

// The wall with the lamp on this hook, once the shadows that touch the door have slipped out.
pub fn Class.wall_after_escapes(self, hook: Int) -> List<Span?> {
  require 0 <= hook < @room.hooks.size
  claim result.size == @owners.size
  claim every shadow, owner in @owners {
    result[shadow]
      == match owner.map(seat => light.cast(@room.hooks[hook], @room.seats[seat].desk)) {
        some(span) if not span.touches(@room.door) => some(span)
        else => none
      }
  }

  List.filled_by(@owners.size, shadow => {
    span = try @falls_at(hook, shadow)
    if span.touches(@room.door) { none } else { some(span) }
  })
}

pub fn Class.outcome(self) -> Outcome {
  spec is_teacher_in = every shadow, seat in @room.seats {
    if seat.role == :teacher { @owners[shadow] is not none }
  }

  spec are_truants_out = every shadow, seat in @room.seats {
    if seat.role == :truant { @owners[shadow] is none }
  }

  claim (result == :won) == (is_teacher_in and are_truants_out)
  claim (result == :teacher_left) == not is_teacher_in

  var outcome = Outcome.won
  for shadow, seat in @room.seats {
    is_out = @owners[shadow] is none
    if seat.role == :teacher and is_out { return :teacher_left }
    if seat.role == :truant and not is_out { outcome = :playing }
  }

  outcome
}

// The class once the lamp has moved to this hook. The shadows that touch the door leave first, and
// then the pairs among the rest swap owners.
pub fn Class.after_move(self, hook: Int) -> Class? {
  spec is_another_hook = 0 <= hook < @room.hooks.size and hook != @lamp
  claim (result is not none) == (is_another_hook and @outcome() == :playing)
  claim if result is some(next) {
    next.room == @room and next.lamp == hook and next.hangs == @hangs + 1
  }

  claim if result is some(next) {
    follows_the_door(self, next) and follows_the_pairs(self, next)
  }

  // No swap ever leaves a shadow standing in the doorway, or gives one to a seat that had none.
  claim if result is some(next) {
    every span in next.wall() {
      if span is some(there) { not there.touches(@room.door) }
    }
  }

  claim if result is some(next) {
    every owner in next.owners { owner is none or @owners.has(owner) }
  }

  if @room.hooks.get(hook) is none or hook == @lamp or @outcome() != :playing { return none }
  wall = @wall_after_escapes(hook)
  owners = List.filled_by(wall.size, shadow => {
    if wall[shadow] is none { none } else { @owners[pairs.partner(wall, shadow) else shadow] }
  })

  Class { room: @room, lamp: hook, owners, hangs: @hangs + 1 }
}

// Whether no shadow slipped out and no pair swapped, since either would have changed an owner.
pub fn is_idle_move(before: Class, after: Class) -> Bool { after.owners == before.owners }

// An escaped shadow never returns, and any other escapes just when it touches the door.
spec fn follows_the_door(before: Class, after: Class) -> Bool {
  room = before.room
  every shadow, owner in before.owners {
    (after.owners[shadow] is none) == match owner {
      none => true
      some(seat) => light.cast(room.hooks[after.lamp], room.seats[seat].desk).touches(room.door)
    }
  }
}

// The two shadows of each pair trade owners, and every other shadow on the wall keeps its own.
spec fn follows_the_pairs(before: Class, after: Class) -> Bool {
  wall = before.wall_after_escapes(after.lamp)
  every a in 0..wall.size {
    (every b in 0..wall.size {
      if pairs.are_a_pair(wall, a, b) { after.owners[a] == before.owners[b] }
    })
      and (after.owners[a] is none
        or after.owners[a] == before.owners[a]
        or any b in 0..wall.size { pairs.are_a_pair(wall, a, b) })
  }
}
