// A plain version of the game, written from README.md's rules, that calls none of the game's code.
// It goes by desks where the game goes by shadows, and by floats where the game has fractions.
import ./light { Desk, Hook }
import ./room { Role, Room }

// `held` has the role of the shadow that each desk owns, or none if that desk has lost its shadow.
pub data Position { lamp: Int, held: List<Role?> }

pub fn opening(room: Room) -> Position {
  Position { lamp: room.start, held: room.seats.map(seat => some(seat.role)) }
}

// A shadow's ends, by similar triangles.
pub fn ends(hook: Hook, desk: Desk) -> (F64, F64) {
  scale = F64(hook.depth) / F64(hook.depth - desk.depth)
  center = F64(hook.x) + F64(desk.x - hook.x) * scale
  (center - 22.0 * scale, center + 22.0 * scale)
}

// How much of the wall two stretches share. It's negative if there's a gap between them.
pub fn shared_width(a: (F64, F64), b: (F64, F64)) -> F64 { min(a.1 - b.0, b.1 - a.0) }

pub fn Position.is_lost(self) -> Bool { not @held.has(Role.teacher) }

pub fn Position.is_won(self) -> Bool { not @is_lost() and not @held.has(Role.truant) }

// The position after a move, or none if that move can't be made.
pub fn Position.after(self, room: Room, hook: Int) -> Position? {
  if hook == @lamp or @is_lost() or @is_won() { return none }
  lamp = try room.hooks.get(hook)
  door = (F64(room.door.left), F64(room.door.right))
  wall = room.seats.map(seat => ends(lamp, seat.desk))
  staying = List
    .filled_by(wall.size, desk => desk)
    .filter(desk => @held[desk] is not none and shared_width(wall[desk], door) < 0.0)
  met = List.filled_by(wall.size, desk => {
    staying.filter(other => other != desk and shared_width(wall[desk], wall[other]) > 0.0)
  })

  var held: List<Role?> = List.filled(wall.size, none)
  for desk in staying {
    held[desk] = if met[desk] is [other] and met[other] == [desk] {
      @held[other]
    } else {
      @held[desk]
    }
  }

  Position { lamp: hook, held }
}

// Every position that a player can get to, with some moves that lead there.
pub fn every_position(room: Room) -> Map<Position, List<Int>> {
  var routes = Map<Position, List<Int>>(), unvisited = Deque.of([opening(room)])
  routes[opening(room)] = []
  while unvisited.pop_front() is some(position) {
    for hook in 0..room.hooks.size {
      next = position.after(room, hook) else continue
      if routes.has(next) { continue }
      routes[next] = routes[position] + [hook]
      unvisited.push_back(next)
    }
  }

  routes
}

// The fewest moves that win from each position that can be won. This works back from the wins,
// where the solver searches forward.
pub fn moves_to_win(room: Room) -> Map<Position, Int> {
  positions = every_position(room).keys()
  var known = Map<Position, Int>(), newest = positions.filter(it => it.is_won()), moves = 0
  while not newest.is_empty() {
    for position in newest { known[position] = moves }
    moves += 1
    newest = positions.filter(position => {
      not known.has(position) and List
        .filled_by(room.hooks.size, hook => hook)
        .any(hook => { position.after(room, hook) is some(next) and known.has(next) })
    })
  }

  known
}
