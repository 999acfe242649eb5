// Where a shadow falls. The room is seen from above: x runs along the back wall, and depth is the
// distance from that wall. Everything here is a whole number or an exact fraction, so rounding
// never decides whether two shadows meet.

pub const wall_width = 1000

// Everyone is this far from their middle to either shoulder.
pub const half_width = 22

pub type Across = Int where 0 <= it <= wall_width

// Every desk stands between the wall and every hook, so every shadow falls toward the wall.
pub type DeskDepth = Int where 1 <= it < 300
pub type HookDepth = Int where 300 <= it <= 500

pub data Desk { x: Across, depth: DeskDepth }
pub data Hook { x: Across, depth: HookDepth }

// These limits have room for the shadow of any desk from any hook.
type Numerator = Int where -1_000_000 <= it <= 1_000_000
type Denominator = Int where 1 <= it <= 500

// The stretch of wall from left / per to right / per.
pub data Span { left: Numerator, right: Numerator, per: Denominator = 1 } where left < right

// Whether the spans share a point, even if it's only an end.
pub fn Span.touches(self, other: Span) -> Bool {
  claim result
    == (@left * other.per <= other.right * @per and other.left * @per <= @right * other.per)

  max(@left * other.per, other.left * @per) <= min(@right * other.per, other.right * @per)
}

// Whether the spans share more than an end.
pub fn Span.overlaps(self, other: Span) -> Bool {
  claim result
    == (@left * other.per < other.right * @per and other.left * @per < @right * other.per)

  max(@left * other.per, other.left * @per) < min(@right * other.per, other.right * @per)
}

// Whether the lamp, the point at (x, depth) and the point at edge / per on the wall are in line.
spec fn is_on_ray(lamp: Hook, x: Int, depth: Int, edge: Int, per: Int) -> Bool {
  (edge - lamp.x * per) * (lamp.depth - depth) == (x - lamp.x) * lamp.depth * per
}

// The shadow of whoever is at this desk.
pub fn cast(lamp: Hook, desk: Desk) -> Span {
  claim is_on_ray(lamp, desk.x - half_width, desk.depth, result.left, result.per)
  claim is_on_ray(lamp, desk.x + half_width, desk.depth, result.right, result.per)

  middle = desk.x * lamp.depth - lamp.x * desk.depth
  reach = half_width * lamp.depth
  Span { left: middle - reach, right: middle + reach, per: lamp.depth - desk.depth }
}

spec fn is_wider(a: Span, b: Span) -> Bool {
  (a.right - a.left) * b.per > (b.right - b.left) * a.per
}

pub proof fn a_closer_lamp_makes_every_shadow_wider(close: Hook, far: Hook, desk: Desk) {
  require close.depth < far.depth
  claim is_wider(cast(close, desk), cast(far, desk))
}

// Whether a shadow that goes from a to b grows by a larger factor than one that goes from c to d.
spec fn grows_more(a: Span, b: Span, c: Span, d: Span) -> Bool {
  ((b.right - b.left) * (c.right - c.left)) * (a.per * d.per)
    > ((d.right - d.left) * (a.right - a.left)) * (c.per * b.per)
}

pub proof fn the_nearest_shadow_grows_most(close: Hook, far: Hook, front: Desk, back: Desk) {
  require close.depth < far.depth and back.depth < front.depth
  claim grows_more(cast(far, front), cast(close, front), cast(far, back), cast(close, back))

  // The numerators are the same on both sides, which leaves the denominators to compare.
  numerators = (2 * half_width * close.depth) * (2 * half_width * far.depth)
  larger = (far.depth - front.depth) * (close.depth - back.depth)
  smaller = (far.depth - back.depth) * (close.depth - front.depth)
  prove numerators * larger > numerators * smaller
}

// Whether a shadow that slides from a to b goes further right than one that slides from c to d.
spec fn shifts_more(a: Span, b: Span, c: Span, d: Span) -> Bool {
  a.per == b.per and c.per == d.per and (b.left - a.left) * c.per > (d.left - c.left) * a.per
}

// This is for a lamp that moves straight along the wall. One that also moves toward it can leave a
// near shadow where it was.
pub proof fn the_nearest_shadow_shifts_most(from: Hook, to: Hook, front: Desk, back: Desk) {
  require to.x < from.x and to.depth == from.depth and back.depth < front.depth
  claim shifts_more(cast(from, front), cast(to, front), cast(from, back), cast(to, back))
}
