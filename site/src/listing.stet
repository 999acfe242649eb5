// A homework room as a line of text, which is how the finder writes it and the page reads it:
//
//     Easy 1; par 3; door 850; hooks 210,420 *350,440; desks ada,270,165 *ben,530,230 ms_owl,400,100
//
// A place is x and then depth. A star marks the hook that the lamp starts on, and each truant.
import ./light { Across, DeskDepth, Hook, HookDepth }
import ./people { Person }
import ./puzzle { Puzzle }
import ./room { Room, Seat }

// Somebody who comes by a link may never have seen the first lesson.
const note = "Overlap two shadows, and they swap owners. Pass each starred one to a desk that reaches the door."

pub fn write(title: Str, par: Int, room: Room) -> Text {
  hooks = List.filled_by(room.hooks.size, i => {
    "{star(i == room.start)}{room.hooks[i].x},{room.hooks[i].depth}"
  })

  desks = room.seats.map(seat => {
    "{star(seat.role == :truant)}{seat.person.name},{seat.desk.x},{seat.desk.depth}"
  })

  "{title}; par {par}; door {room.door.left}; hooks {hooks.join(" ")}; desks {desks.join(" ")}"
}

fn star(is_marked: Bool) -> Str {
  if is_marked { "*" } else { "" }
}

pub fn read(line: Str) -> Puzzle? {
  [title, par, door, hooks, desks] = line.split_text("; ").list() else return none
  hook_words = (try hooks.strip_prefix("hooks ")).words().list()
  var hung = List<Hook>(), seats = List<Seat>()
  for word in hook_words { hung.push(try read_hook(word)) }
  for word in (try desks.strip_prefix("desks ")).words() { seats.push(try read_seat(word)) }
  room = Room {
    seats,
    hooks: hung,
    start: try hook_words.find_where(word => word.starts_with("*")),
    door: puzzle.door(try Across.of(try number_after("door ", door))),
  }

  Puzzle { title, note, par: try number_after("par ", par), room }
}

fn number_after(label: Str, part: Str) -> Int? { (try part.strip_prefix(label)).to_int() }

fn without_star(word: Str) -> Str { word.strip_prefix("*") else word }

fn read_hook(word: Str) -> Hook? {
  [x, depth] = without_star(word).split(',').list() else return none
  Hook { x: try Across.of(try x.to_int()), depth: try HookDepth.of(try depth.to_int()) }
}

fn read_seat(word: Str) -> Seat? {
  [name, across, deep] = without_star(word).split(',').list() else return none
  person = try Person.from_name(name)
  (x, depth) = (try Across.of(try across.to_int()), try DeskDepth.of(try deep.to_int()))
  if person == :ms_owl { return puzzle.teacher(x, depth) }
  if word.starts_with("*") {
    puzzle.truant(person, x, depth)
  } else {
    puzzle.pupil(person, x, depth)
  }
}
