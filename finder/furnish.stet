// Lays out rooms at random, fair or not, within the part of the floor that the lessons use.
import random { Rng }
import /site/src/light { Desk, Hook, Span }
import /site/src/people { Person }
import /site/src/puzzle { back, front, middle }
import /site/src/room { Role, Room, Seat }

pub fn any_room(edit dice: Rng, desks: Size, hooks: Size, truants: Int) -> Room {
  pupils = dice.sample(Person.all.filter(it => it != :ms_owl), desks - 1)
  var seats = [Seat { person: :ms_owl, role: :teacher, desk: any_desk(edit dice) }].list()
  for i, person in pupils {
    role: Role = if i < truants { :truant } else { :pupil }
    seats.push(Seat { person, role, desk: any_desk(edit dice) })
  }

  hung = List.filled_by(hooks, _ => any_hook(edit dice))
  Room { seats, hooks: hung, start: dice.below(hooks), door: any_door(edit dice) }
}

// The room with a few things moved. Most go only a little way, which is likelier to keep it fair.
pub fn rearranged(edit dice: Rng, room: Room) -> Room {
  var seats = room.seats, hooks = room.hooks, start = room.start, door = room.door
  for _ in 0..dice.between(1, 3) {
    (seat, other) = (dice.below(seats.size), dice.below(seats.size))
    (hook, slide) = (dice.below(hooks.size), 10 * dice.between(-3, 3))
    match dice.below(12) {
      0..=2 => seats[seat].desk.x = (seats[seat].desk.x + slide).clamp(170, 830)
      3..=4 => hooks[hook].x = (hooks[hook].x + slide).clamp(140, 860)
      5 => hooks[hook].depth = any_hook(edit dice).depth
      6 => seats[seat].desk = any_desk(edit dice)
      7 => hooks[hook] = any_hook(edit dice)
      8..=9 => (seats[seat].desk, seats[other].desk) = (seats[other].desk, seats[seat].desk)
      10 => start = hook
      else => door = any_door(edit dice)
    }
  }

  Room { seats, hooks, start, door }
}

// The same room, with its desks and hooks numbered from left to right.
pub fn in_order(room: Room) -> Room {
  Room {
    seats: room.seats.sorted_by(it => (it.desk.x, it.desk.depth)),
    hooks: room.hooks.sorted_by(it => it.x),
    start: room.hooks.count(it => it.x < room.hooks[room.start].x),
    door: room.door,
  }
}

fn any_desk(edit dice: Rng) -> Desk {
  Desk { x: 10 * dice.between(17, 83), depth: [back, middle, front][dice.below(3)] }
}

fn any_hook(edit dice: Rng) -> Hook {
  Hook { x: 10 * dice.between(14, 86), depth: 10 * dice.between(39, 47) }
}

fn any_door(edit dice: Rng) -> Span { puzzle.door(10 * dice.between(2, 88)) }
