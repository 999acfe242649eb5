// The rooms that there are already. A search tends to come upon the same few puzzles, with only
// their furniture nudged, so it isn't enough that two rooms' measurements differ.
import /site/src/class { Class }
import /site/src/room { Room }

// Where the desks are, measured from the first of them.
type Arrangement = List<(Int, Int)>

// For each desk, its role, and what its shadow runs into from each hook. Nothing is in the room's
// order, so mirroring a room or starting on another hook doesn't change it. Two rooms can have
// different plots and still play alike, as the seven pairs in README.md do.
type Plot = List<(Text, List<Text>)>

pub type Taken { arrangements: Set<Arrangement> = Set(), plots: Set<Plot> = Set() }

pub fn Taken.new() -> Taken { Taken {} }

pub fn Taken.add(edit self, room: Room) {
  for way in [1, -1] { @arrangements.add(arrangement(room, way)) }
  @plots.add(plot(room))
}

pub fn Taken.has(self, room: Room) -> Bool {
  @arrangements.has(arrangement(room, 1)) or @plots.has(plot(room))
}

// `way` is -1 for the room in a mirror.
fn arrangement(room: Room, way: Int) -> Arrangement {
  places = room.seats.map(seat => (way * seat.desk.x, Int(seat.desk.depth))).sorted()
  places.map(((x, depth)) => (x - places[0].0, depth))
}

fn plot(room: Room) -> Plot {
  var desks: Plot = room.seats.map(seat => (Text(seat.role.name), []))
  class = Class(room)
  for hook in 0..room.hooks.size {
    wall = class.wall_after_escapes(hook)
    for desk, shadow in wall {
      var met = List<Text>()
      for other, span in wall {
        if other != desk and shadow is some(own) and span is some(it) and own.overlaps(it) {
          met.push(room.seats[other].role.name)
        }
      }

      desks[desk].1.push(if shadow is none { "door" } else { met.sorted().join(" ") })
    }
  }

  desks.map(((role, meetings)) => (role, meetings.sorted())).sorted()
}
