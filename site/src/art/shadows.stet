// The shadows on the wall, and the strips of shade that join them to their owners.
import browser
import ../light
import ../room { Role, Seat }
import ../scene { Figure, Scene, door_middle, floor_y, wall_height }
import ./looks
import ./paint { Pen, at, line, oval, shape }

const half_width = F64(light.half_width)

pub table ink(role: Role) -> Str {
  :pupil   => "#2c2438"
  :truant  => "#1b2f86"
  :teacher => "#8e1230"
}

table density(role: Role) -> F64 {
  :pupil              => 0.62
  :truant or :teacher => 0.8
}

pub fn draw_shade_on_floor(pen: Pen, scene: Scene) {
  for figure in scene.figures {
    (x, y) = (figure.foot.x, floor_y(figure.foot.depth))
    (left, right) = figure.ends()
    role = scene.room.seats[figure.shadow].role
    pen.global_alpha = density(role) * 0.75 * max(0.0, 1.0 - 3.0 * figure.freedom)
    at_desk = "M{x + half_width} {y}H{x - half_width}"
    shape(pen, ink(role), "{at_desk}L{left} {wall_height}H{right}Z")
  }

  pen.global_alpha = 1.0
}

// Small shadows go over large ones, so that none is hidden.
pub fn draw_on_wall(pen: Pen, scene: Scene) {
  for figure in scene.figures.sorted_by(it => (-it.scale * 1000.0 - it.lift).to_int_clamped()) {
    seat = scene.room.seats[figure.shadow]
    stand(pen, figure, scene.seconds, () => {
      draw_outline(pen, seat)
      draw_face(pen, seat.role, (door_middle(scene.room) - figure.x).sign())
    })
  }
}

// A shadow on the wall only breathes, since its width matters. One that's out jumps for joy.
fn stand(pen: Pen, figure: Figure, seconds: F64, draw: fn()) {
  beat = seconds + F64(figure.shadow) * 0.9
  jump = (beat * 4.5).sin().abs() * 9.0 * figure.freedom
  at(pen, figure.x, wall_height - figure.lift - jump, () => {
    pen.scale(figure.scale, figure.scale * (1.0 + 0.01 * (beat * 1.8).sin()))
    draw()
  })
}

// The pale coat underneath is lost on bare wall, but picks the shape out against another shadow.
fn draw_outline(pen: Pen, seat: Seat) {
  outline = looks.outline(seat.person)
  shape(pen, "rgb(240 215 170 / 0.28)", outline)
  pen.global_alpha = density(seat.role)
  shape(pen, ink(seat.role), outline)
  pen.global_alpha = 1.0
}

fn draw_face(pen: Pen, role: Role, gaze: F64) {
  match role {
    :pupil => line(pen, "#f7e4bd", 1.2, "M-8 -80q2.5 2.5 5 0M3 -80q2.5 2.5 5 0")
    :truant => {
      for x in [-5.5, 5.5] {
        oval(pen, "#fff8dc", x, -81.0, 3.4, 4.0)
        oval(pen, ink(role), x + gaze * 1.5, -81.0, 1.7, 2.3)
      }

      shape(pen, "#fff8dc", "M-7 -74Q0 -72 7 -75Q2 -65 -7 -74Z")
      at(pen, 0.0, -45.0, () => shape(pen, "#ffd23f", looks.star))
    }
    :teacher => {
      draw_glasses(pen, "#ffe9d6")
      line(pen, "#ffe9d6", 1.3, "M-3.5 -70.5Q0 -72.5 3.5 -70.5M-7 -61L0 -52L7 -61")
    }
  }
}

pub fn draw_glasses(pen: Pen, color: Str) {
  for x in [-10.6, 1.4] {
    line(pen, color, 1.3, "M{x} -80a4.6 4.6 0 0 1 9.2 0a4.6 4.6 0 0 1 -9.2 0")
  }

  line(pen, color, 1.3, "M-1.4 -80H1.4")
}
