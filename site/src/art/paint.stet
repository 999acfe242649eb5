// Short ways to put simple shapes on a canvas.
import browser
import math { tau }

pub type Pen = CanvasRenderingContext2D

pub fn box(pen: Pen, color: Str, x: F64, y: F64, width: F64, height: F64, radius: F64 = 0.0) {
  pen.fill_style = color
  pen.begin_path()
  pen.round_rect(x, y, width, height, radius)
  pen.fill()
}

pub fn oval(pen: Pen, color: Str, x: F64, y: F64, radius_x: F64, radius_y: F64) {
  pen.fill_style = color
  pen.begin_path()
  pen.ellipse(x, y, radius_x, radius_y, 0, 0, tau)
  pen.fill()
}

pub fn disc(pen: Pen, color: Str, x: F64, y: F64, radius: F64) {
  oval(pen, color, x, y, radius, radius)
}

// These two take a path in SVG's notation.
pub fn shape(pen: Pen, color: Str, path: Str) {
  pen.fill_style = color
  pen.fill(Path2D(path))
}

pub fn line(pen: Pen, color: Str, width: F64, path: Str) {
  pen.stroke_style = color
  pen.line_width = width
  pen.line_cap = :round
  pen.line_join = :round
  pen.stroke(Path2D(path))
}

pub fn words(pen: Pen, color: Str, size: F64, text: Str, x: F64, y: F64) {
  pen.fill_style = color
  Lettering.write(pen, size, text, x, y)
}

pub fn width_of_words(pen: Pen, size: F64, text: Str) -> F64 {
  set_font(pen, size)
  pen.measure_text(text).width
}

fn set_font(pen: Pen, size: F64) { pen.font = "bold {size}px ui-rounded, system-ui, sans-serif" }

// A test can't read letters from pixels, so it reads them in this one's place.
pub port Lettering {
  write(pen: Pen, size: F64, text: Str, x: F64, y: F64)
}

pub data CanvasLettering {}

pub CanvasLettering is Lettering {
  fn write(self, pen: Pen, size: F64, text: Str, x: F64, y: F64) {
    set_font(pen, size)
    pen.text_align = :center
    pen.text_baseline = :middle
    pen.fill_text(text, x, y)
  }
}

// A round patch of light, which fades to nothing at `radius`.
pub fn glow(pen: Pen, rgb: Str, strength: F64, x: F64, y: F64, radius: F64) {
  fade = pen.create_radial_gradient(x, y, 0, x, y, radius)
  fade.add_color_stop(0, "rgb({rgb} / {strength})")
  fade.add_color_stop(0.45, "rgb({rgb} / {strength * 0.4})")
  fade.add_color_stop(1, "rgb({rgb} / 0)")
  pen.fill_style = fade
  pen.fill_rect(x - radius, y - radius, 2.0 * radius, 2.0 * radius)
}

// Draws with the origin at (x, y), and then puts the pen back as it was.
pub fn at(pen: Pen, x: F64, y: F64, draw: fn()) {
  pen.save()
  pen.translate(x, y)
  draw()
  pen.restore()
}
