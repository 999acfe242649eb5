// A plain version of the game, written from README.md's rules, that calls none of the game's code.
// It goes by desks where the game goes by shadows, and by floats where the game has fractions.
import ./light { Desk, Hook }
import ./room { Role, Room }

// `held` has the role of the shadow that each desk owns, or none if that desk has lost its shadow.
pub data Position { lamp: Int, held: List<Role?> }

pub fn opening(room: Room) -> Position {
  Position { lamp: room.start, held: room.seats.map(seat => some(seat.role)) }
}

// A shadow's ends, by similar triangles.
pub fn ends(hook: Hook, desk: Desk) -> (F64, F64) {
  scale = F64(hook.depth) / F64(hook.depth - desk.depth)
  center = F64(hook.x) + F64(desk.x - hook.x) * scale
  (center - 22.0 * scale, center + 22.0 * scale)
}

// How much of the wall two stretches share. It's negative if there's a gap between them.
pub fn shared_width(a: (F64, F64), b: (F64, F64)) -> F64 { min(a.1 - b.0, b.1 - a.0) }

pub fn Position.is_lost(self) -> Bool { not @held.has(Role.teacher) }

pub fn Position.is_won(self) -> Bool { not @is_lost() and not @held.has(Role.truant) }

// The position after a move, or none if that move can't be made.
pub fn Position.after(self, room: Room, hook: Int) -> Position? { @play(room, hook)?.0 }

// That position, and whether any shadow slips out or any pair swaps on the way to it.
fn Position.play(self, room: Room, hook: Int) -> (Position, Bool)? {
  if hook == @lamp or @is_lost() or @is_won() { return none }
  lamp = try room.hooks.get(hook)
  door = (F64(room.door.left), F64(room.door.right))
  wall = room.seats.map(seat => ends(lamp, seat.desk))
  staying = List
    .filled_by(wall.size, desk => desk)
    .filter(desk => @held[desk] is not none and shared_width(wall[desk], door) < 0.0)
  met = List.filled_by(wall.size, desk => {
    staying.filter(other => other != desk and shared_width(wall[desk], wall[other]) > 0.0)
  })

  var held: List<Role?> = List.filled(wall.size, none)
  var is_eventful = staying.size < @held.count(it => it is not none)
  for desk in staying {
    if met[desk] is [other] and met[other] == [desk] {
      held[desk] = @held[other]
      is_eventful = true
    } else {
      held[desk] = @held[desk]
    }
  }

  (Position { lamp: hook, held }, is_eventful)
}

// Every position that a player can get to, with some hooks that lead there.
pub fn every_position(room: Room) -> Map<Position, List<Int>> {
  var routes = Map<Position, List<Int>>(), unvisited = Deque.of([opening(room)])
  routes[opening(room)] = []
  while unvisited.pop_front() is some(position) {
    for hook in 0..room.hooks.size {
      next = position.after(room, hook) else continue
      if routes.has(next) { continue }
      routes[next] = routes[position] + [hook]
      unvisited.push_back(next)
    }
  }

  routes
}

// The fewest hangs that win from each position that can be won. This works back from the wins,
// where the solver searches forward.
pub fn hangs_to_win(room: Room) -> Map<Position, Int> {
  positions = every_position(room).keys()
  var known = Map<Position, Int>(), newest = positions.filter(it => it.is_won()), hangs = 0
  while not newest.is_empty() {
    for position in newest { known[position] = hangs }
    hangs += 1
    newest = positions.filter(position => {
      not known.has(position) and List
        .filled_by(room.hooks.size, hook => hook)
        .any(hook => { position.after(room, hook) is some(next) and known.has(next) })
    })
  }

  known
}

// A position, and the count of moves that it was reached with.
pub data Game { position: Position, moves: Int }

// How a room's moves are counted.
pub type Scorer { room: Room, par: Int, to_win: Map<Position, Int> }

pub fn Scorer.new(room: Room, par: Int) -> Scorer {
  Scorer { room, par, to_win: hangs_to_win(room) }
}

pub fn Scorer.opening(self) -> Game { Game { position: opening(@room), moves: 0 } }

pub fn Scorer.after(self, game: Game, hook: Int) -> Game? {
  (position, is_eventful) = try game.position.play(@room, hook)
  beats_par = @to_win.get(position) is some(left) and game.moves + left < @par
  Game { position, moves: game.moves + (if is_eventful or beats_par { 1 } else { 0 }) }
}

// Every game that can follow from this one with at most `limit` on the count, and its hooks.
pub fn Scorer.games_from(self, start: Game, limit: Int) -> Map<Game, List<Int>> {
  var routes = Map<Game, List<Int>>(), unvisited = Deque.of([start])
  routes[start] = []
  while unvisited.pop_front() is some(game) {
    for hook in 0..@room.hooks.size {
      next = @after(game, hook) else continue
      if next.moves > limit or routes.has(next) { continue }
      routes[next] = routes[game] + [hook]
      unvisited.push_back(next)
    }
  }

  routes
}

// The lowest count that this game can be won with.
pub fn Scorer.best_win(self, game: Game) -> Int? {
  games = @games_from(game, game.moves + (try @to_win.get(game.position))).keys()
  games.filter(it => it.position.is_won()).map(it => it.moves).min()
}
