// Reads the canvas back. Places are in the scene's units, whatever size the canvas is shown at.
import test_tabs { BrowserTab, TestColor, css }
import ./light { Desk, Hook }
import ./preview { Sign }
import ./room { Seat }

// `zoom` is how many of the screen's pixels there are to a unit of the scene. It's measured just
// once, since that takes as long as reading a pixel.
pub data Picture { tab: BrowserTab, zoom: F64 }

pub fn picture(tab: BrowserTab) -> Picture {
  Picture { tab, zoom: tab.bounding_box(css("canvas")).width / 1000.0 }
}

pub fn Picture.color_at(self, x: F64, y: F64) -> TestColor {
  @tab.color_at(css("canvas"), x * @zoom, y * @zoom)
}

fn rgb(r: u8, g: u8, b: u8) -> TestColor { TestColor { r, g, b, a: 255 } }

// How far down the picture the floor is, at this distance from the wall.
pub fn floor_at(depth: Int) -> F64 { 290.0 + 0.85 * F64(depth) }

pub type Shade = bare | plain | truant | teacher

// What falls on the wall at x, low down, where a shadow is at its full width.
pub fn Picture.shade_at(self, x: F64) -> Shade {
  color = @color_at(x, 262.0)
  if color.b > color.r + 25 { return :truant }
  if color.r > 2 * color.g { return :teacher }
  if color.r - color.b < 35 { :plain } else { :bare }
}

// Whether a shadow of this kind runs from left to right, with bare wall on each side of it.
pub fn Picture.has_shadow(self, shade: Shade, left: F64, right: F64) -> Bool {
  [left - 3.0, left + 3.0, right - 3.0, right + 3.0].map(x => @shade_at(x))
    == [Shade.bare, shade, shade, Shade.bare]
}

pub fn Picture.is_gold(self, x: F64, y: F64) -> Bool { @color_at(x, y) == rgb(255, 210, 63) }

// Whether the door's frame runs from left to right, and no further.
pub fn Picture.has_door(self, left: F64, right: F64) -> Bool {
  [left - 3.0, left + 3.0, right - 3.0, right + 3.0].map(
    x => @color_at(x, 150.0) == rgb(107, 65, 41)
  ) == [false, true, true, false]
}

// This looks for the lamp's red base.
pub fn Picture.has_lamp(self, hook: Hook) -> Bool {
  @color_at(F64(hook.x), floor_at(hook.depth) - 12.0) == rgb(184, 66, 47)
}

// A stand's pole is darker than the floor beside it, however the lamp lights them.
pub fn Picture.has_stand(self, hook: Hook) -> Bool {
  (x, y) = (F64(hook.x) - 27.0, floor_at(hook.depth) - 70.0)
  Int(@color_at(x, y).r) + 30 < @color_at(x - 6.0, y).r
}

pub type Badge = no_badge | star | mortarboard

// A badge is at the top right of its desk. Both its rim and its emblem have to be right.
pub fn Picture.badge_on(self, desk: Desk) -> Badge {
  (x, y) = (F64(desk.x) + 33.0, floor_at(desk.depth) - 33.0)
  rim = @color_at(x, y + 9.0)
  if rim == rgb(27, 47, 134) {
    expect @is_gold(x, y)
    return :star
  }

  if rim == rgb(142, 18, 48) {
    expect @color_at(x, y - 1.7) == rgb(255, 246, 224)
    return :mortarboard
  }

  :no_badge
}

// Where the pale letters on the front of a desk begin and end, or none if no letters show.
pub fn Picture.name_ends(self, desk: Desk) -> (Int, Int)? {
  columns = List.filled_by(99, i => desk.x - 49 + i)

  // One line alone can pass through the hollow of an s.
  lines = [floor_at(desk.depth) - 11.5, floor_at(desk.depth) - 7.5]
  left = try columns.first_where(x => lines.any(y => @color_at(F64(x), y).b > 140))
  right = try columns.last_where(x => lines.any(y => @color_at(F64(x), y).b > 140))
  (left, right)
}

pub fn Picture.name_width(self, desk: Desk) -> Int? {
  @name_ends(desk).map(((left, right)) => right - left)
}

// Whether this is the bare wood of a desk's front, level with its name.
pub fn Picture.is_front_of(self, seat: Seat, x: Int) -> Bool {
  wood = if seat.role == :teacher { rgb(110, 59, 38) } else { rgb(168, 108, 58) }
  @color_at(F64(x), floor_at(seat.desk.depth) - 11.5) == wood
}

// The sign that's on the wall at x, if its color and its symbol are both those of the legend.
pub fn Picture.sign_at(self, x: F64, y: F64 = 262.0) -> Sign? {
  color = @color_at(x + 12.0, y)

  // The dark strokes are looked for in the middle, above it, to its upper left, and below it.
  strokes = [(0.0, 0.0), (0.0, -7.0), (-4.0, -4.0), (0.0, 4.8)].map(
    ((across, down)) => @color_at(x + across, y + down).g < 85
  )
  if color == rgb(255, 207, 92) and strokes == [false, false, true, true] { return :swap }
  if color == rgb(217, 210, 220) and strokes == [true, false, true, false] { return :crowd }
  if color == rgb(143, 227, 168) and strokes == [true, true, true, true] { return :exit }
  if color == rgb(255, 139, 125) and strokes == [true, true, false, false] { return :teacher_out }
  none
}
