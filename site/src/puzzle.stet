// Anything that can be played, which is a lesson or a homework room, and the words in which one is
// laid out.
import ./light { Across, Desk, DeskDepth, Hook, HookDepth, Span }
import ./people { Person }
import ./room { Room, Seat }

// `par` is the fewest moves that win.
pub data Puzzle { key title: Text, note: Text, par: Int, room: Room }

// The rows of desks. The front one is nearest to the lamp.
pub const back = 100
pub const middle = 165
pub const front = 230

const door_width = 100

pub fn pupil(person: Person, x: Across, depth: DeskDepth) -> Seat {
  Seat { person, role: :pupil, desk: Desk { x, depth } }
}

pub fn truant(person: Person, x: Across, depth: DeskDepth) -> Seat {
  Seat { person, role: :truant, desk: Desk { x, depth } }
}

pub fn teacher(x: Across, depth: DeskDepth) -> Seat {
  Seat { person: :ms_owl, role: :teacher, desk: Desk { x, depth } }
}

pub fn hooks(places: List<(Across, HookDepth)>) -> List<Hook> {
  places.map(((x, depth)) => Hook { x, depth })
}

pub fn door(left: Across) -> Span { Span { left, right: left + door_width } }
