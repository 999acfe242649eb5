// What the picture shows at one moment, in the picture's own units. The wall is drawn face on, and
// the floor runs down from it, so a thing's x is the same in the room and in the picture.
import ./class { Class }
import ./light { Desk, Hook }
import ./room { Room }

pub const width = 1000.0
pub const height = 730.0
pub const wall_height = 290.0

// The floor is seen at a slant, which shortens it by this much.
pub const slant = 0.85

pub fn floor_y(depth: F64) -> F64 { wall_height + depth * slant }

// A place on the floor. Unlike a Hook, it can be anywhere that the lamp passes.
pub data Spot { x: F64, depth: F64 }

pub fn Spot.of(hook: Hook) -> Spot { Spot { x: F64(hook.x), depth: F64(hook.depth) } }

pub fn blend(from: F64, to: F64, part: F64) -> F64 { from + (to - from) * part }

pub fn Spot.toward(self, other: Spot, part: F64) -> Spot {
  Spot { x: blend(@x, other.x, part), depth: blend(@depth, other.depth, part) }
}

// A shadow as it's drawn. `foot` is where it joins its owner, `scale` is 1 at life size, and `lift`
// is its height above the floor. `freedom` goes from 0 to 1 as it passes through the door.
pub data Figure {
  shadow: Int,
  owner: Int?,
  foot: Spot,
  x: F64,
  scale: F64,
  lift: F64 = 0.0,
  freedom: F64 = 0.0,
}

// This is light.cast again, for a lamp that may be between hooks. It never decides a move.
fn Figure.cast(shadow: Int, owner: Int, desk: Desk, lamp: Spot) -> Figure {
  foot = Spot { x: F64(desk.x), depth: F64(desk.depth) }
  scale = lamp.depth / (lamp.depth - foot.depth)
  Figure { shadow, owner, foot, x: lamp.x + (foot.x - lamp.x) * scale, scale }
}

pub fn Figure.ends(self) -> (F64, F64) {
  reach = F64(light.half_width) * @scale
  (@x - reach, @x + reach)
}

// Each shadow has a place of its own in the playground, which is seen through the door.
fn Figure.outside(shadow: Int, room: Room) -> Figure {
  x = door_middle(room) - 31.0 + F64(shadow * 3 % 7) * 8.5
  lift = 8.0 + F64(shadow % 3) * 17.0
  Figure { shadow, owner: none, foot: Spot { x, depth: 0.0 }, x, scale: 0.4, lift, freedom: 1.0 }
}

// There's a figure for each shadow, in the shadows' order. `seconds` keeps the fidgeting going.
pub data Scene { room: Room, lamp: Spot, figures: List<Figure>, seconds: F64 = 0.0 }

pub fn Scene.of(class: Class, lamp: Spot) -> Scene {
  figures = List.filled_by(class.owners.size, shadow => match class.owners[shadow] {
    some(seat) => Figure.cast(shadow, seat, class.room.seats[seat].desk, lamp)
    none => Figure.outside(shadow, class.room)
  })

  Scene { room: class.room, lamp, figures }
}

pub fn door_middle(room: Room) -> F64 {
  F64(room.door.left + room.door.right) / F64(2 * room.door.per)
}
