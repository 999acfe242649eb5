// Reads the canvas back. Places are in the scene's units, whatever size the canvas is shown at.
import test_tabs { BrowserTab, TestColor, css }

pub fn color_at(tab: BrowserTab, x: F64, y: F64) -> TestColor {
  scale = tab.bounding_box(css("canvas")).width / 1000.0
  tab.color_at(css("canvas"), x * scale, y * scale)
}

pub type Shade = bare | plain | truant | teacher

// What falls on the wall at x, low down, where a shadow is at its full width.
pub fn shade_at(tab: BrowserTab, x: F64) -> Shade {
  color = color_at(tab, x, 262.0)
  if color.b > color.r + 25 { return :truant }
  if color.r > 2 * color.g { return :teacher }
  if color.r - color.b < 35 { :plain } else { :bare }
}

// Whether a shadow of this kind runs from left to right, with bare wall on each side of it.
pub fn has_shadow(tab: BrowserTab, shade: Shade, left: F64, right: F64) -> Bool {
  [left - 3.0, left + 3.0, right - 3.0, right + 3.0].map(x => shade_at(tab, x))
    == [Shade.bare, shade, shade, Shade.bare]
}

pub fn is_gold(tab: BrowserTab, x: F64, y: F64) -> Bool {
  color_at(tab, x, y) == TestColor { r: 255, g: 210, b: 63, a: 255 }
}
