// Paints the signs that show what a move would do. preview.stet chooses and places them.
import browser
import ../preview { Placard, Sign, sign_radius }
import ./paint { Pen, at, disc, line }

// These colors match the legend's, in chalkboard.css.
const ink = "#221a2c"

table color(sign: Sign) -> Str {
  :swap        => "#ffcf5c"
  :crowd       => "#d9d2dc"
  :exit        => "#8fe3a8"
  :teacher_out => "#ff8b7d"
}

table symbol(sign: Sign) -> Str {
  :swap        => "M-8 -4H8M4 -8L8 -4L4 0M8 5H-8M-4 1L-8 5L-4 9"
  :crowd       => "M-5 -5L5 5M5 -5L-5 5"
  :exit        => "M0 8V-8M-6 -2L0 -8L6 -2"
  :teacher_out => "M0 -8V2M0 7.5V8"
}

pub fn draw_all(pen: Pen, placards: [Placard]) {
  for placard in placards {
    at(pen, placard.x, placard.y, () => {
      disc(pen, ink, 0.0, 0.0, sign_radius)
      disc(pen, color(placard.sign), 0.0, 0.0, sign_radius - 2.0)
      line(pen, ink, 2.6, symbol(placard.sign))
    })
  }
}
