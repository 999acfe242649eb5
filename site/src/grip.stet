// The geometry of carrying the lamp with a pointer.
import ./room { Room }
import ./scene { Spot }

// The lamp catches on a hook from this far to either side, and from much further in front or
// behind.
const reach_across = 38.0
const reach_deep = 120.0

// A press on a hook, which brings the lamp to it and then drags it. `pressed_at` is in the screen's
// pixels, and `zoom` is how many of those there are to a unit of the scene.
pub data Grip { pointer: Int, start: Spot, pressed_at: (F64, F64), zoom: F64, spot: Spot }

pub fn Grip.drag_to(edit self, x: F64, y: F64) {
  @spot = Spot {
    x: @start.x + (x - @pressed_at.0) / @zoom,
    depth: @start.depth + (y - @pressed_at.1) / @zoom / scene.slant,
  }
}

pub fn Grip.hook_in_reach(self, room: Room) -> Int? {
  room.hooks.find_where(hook => {
    (F64(hook.x) - @spot.x).abs() <= reach_across
      and (F64(hook.depth) - @spot.depth).abs() <= reach_deep
  })
}

// The pointer can go anywhere, but the lamp stays in the picture and well clear of the desks.
pub fn Grip.lamp_spot(self) -> Spot {
  Spot { x: @spot.x.clamp(40.0, scene.width - 40.0), depth: @spot.depth.clamp(380.0, 500.0) }
}
