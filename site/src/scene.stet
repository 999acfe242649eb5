// What the picture shows at one moment, in the picture's own units. The wall is drawn face on, and
// the floor runs down from it, so a thing's x is the same in the room and in the picture.
import ./class { Class }
import ./light { Desk, Hook }
import ./room { Room }

pub const width = 1000.0
pub const height = 730.0
pub const wall_height = 290.0

// The floor is seen at a slant, which shortens it by this much.
pub const slant = 0.85

pub fn floor_y(depth: F64) -> F64 { wall_height + depth * slant }

// A place on the floor. Unlike a Hook, it can be anywhere that the lamp passes.
pub data Spot { x: F64, depth: F64 }

pub fn Spot.of(hook: Hook) -> Spot { Spot { x: F64(hook.x), depth: F64(hook.depth) } }

// A shadow as it's drawn. `scale` is 1 at life size.
pub data Figure { shadow: Int, owner: Int, x: F64, scale: F64 }

pub data Scene { room: Room, lamp: Spot, figures: List<Figure> }

// This is light.cast again, for a lamp that may be between hooks. It never decides a move.
fn figure_at(lamp: Spot, desk: Desk, shadow: Int, owner: Int) -> Figure {
  scale = lamp.depth / (lamp.depth - F64(desk.depth))
  Figure { shadow, owner, x: lamp.x + (F64(desk.x) - lamp.x) * scale, scale }
}

pub fn Scene.of(class: Class, lamp: Spot) -> Scene {
  var figures = List<Figure>()
  for shadow, owner in class.owners {
    if owner is some(seat) {
      figures.push(figure_at(lamp, class.room.seats[seat].desk, shadow, seat))
    }
  }

  Scene { room: class.room, lamp, figures }
}

pub fn Scene.door_middle(self) -> F64 {
  F64(@room.door.left + @room.door.right) / F64(2 * @room.door.per)
}
