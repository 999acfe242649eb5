// Finds the quickest way to win, for hints and for telling the player that there's none left.
import ./class { Class }
import ./room { Role }

// The hooks of a shortest win from here, or none if the game can't be won any more.
pub fn shortest_route(start: Class) -> List<Int>? {
  var waiting = Deque<(Class, List<Int>)>(), seen = Set.of([situation(start)])
  waiting.push_back((start, []))
  while waiting.pop_front() is some((class, route)) {
    if class.outcome() == :won { return route }
    for hook in 0..class.room.hooks.size {
      next = class.after_move(hook) else continue
      if seen.has(situation(next)) { continue }
      seen.add(situation(next))
      waiting.push_back((next, route + [hook]))
    }
  }

  none
}

// Shadows with the same role play alike, so all that matters is the lamp and the role at each seat.
fn situation(class: Class) -> (Int, List<Role?>) {
  var roles: List<Role?> = List.filled(class.owners.size, none)
  for shadow, owner in class.owners {
    if owner is some(seat) { roles[seat] = class.room.seats[shadow].role }
  }

  (class.lamp, roles)
}
