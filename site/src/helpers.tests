// Rooms and games for the tests of the rules.
import ./class { Class }
import ./lessons
import ./light { Desk, Hook, Span }
import ./model { Position }
import ./people { Person }
import ./puzzle { Puzzle }
import ./room { Role, Room, Seat }
import ./rooms

// A room whose sums can be done by hand. From any of its hooks, the shadow of a front desk is twice
// life size, at 2 * desk - hook, and 44 to either side. That of a back desk is a quarter larger
// than life, at (5 * desk - hook) / 4, and 27.5 to either side. The lamp starts on the first hook.
pub fn plain_class(seats: List<Seat>, hooks: [Int], door: Int) -> Class {
  Class(Room {
    seats,
    hooks: hooks.map(x => Hook { x, depth: 400 }),
    start: 0,
    door: Span { left: door, right: door + 100 },
  })
}

pub fn front(person: Person, role: Role, x: Int) -> Seat {
  Seat { person, role, desk: Desk { x, depth: 200 } }
}

pub fn back(person: Person, role: Role, x: Int) -> Seat {
  Seat { person, role, desk: Desk { x, depth: 80 } }
}

pub fn played(start: Class, hooks: [Int]) -> Class {
  var now = start
  for hook in hooks {
    now = now.after_move(hook) else panic("the move was refused")
  }

  now
}

pub fn every_puzzle() -> List<Puzzle> { lessons.all + rooms.all }

pub fn puzzle_titled(title: Str) -> Puzzle {
  every_puzzle().first_where(it => it.title == title) else panic("nothing has that title")
}

// A position that a player can get to, as the model has it and as the game has it, and some hooks
// that lead there.
pub data Stop { position: Position, class: Class, hooks: List<Int> }

pub fn every_stop(room: Room) -> List<Stop> {
  model.every_position(room)
    .map((position, hooks) => { Stop { position, class: played(Class(room), hooks), hooks } })
}

// Tries every hook from every position. `visit` gets the class that the move leaves, or none if
// it's refused.
pub fn try_every_move(room: Room, visit: fn(Stop, Int, Class?)) {
  for stop in every_stop(room) {
    for hook in 0..room.hooks.size { visit(stop, hook, stop.class.after_move(hook)) }
  }
}
