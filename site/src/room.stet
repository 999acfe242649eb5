// A classroom's furniture and people, which never move.
import ./light { Desk, Hook, Span }
import ./people { Person }

// Whose shadow it is at the start. A shadow keeps its role, whoever comes to own it.
pub type Role = pupil | truant | teacher

pub data Seat { person: Person, role: Role, desk: Desk }

// `start` is the hook that the lamp hangs on at first.
pub data Room { seats: List<Seat>, hooks: List<Hook>, start: Int, door: Span }
  where 0 <= start < hooks.size
