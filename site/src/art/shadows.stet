// The shadows on the wall, and the strips of shade that join them to their owners.
import browser
import ../light
import ../room { Role, Seat }
import ../scene { Figure, Scene, floor_y, wall_height }
import ./looks
import ./paint { Pen, at, line, oval, shape }

const half_width = F64(light.half_width)

pub table ink(role: Role) -> Str {
  :pupil   => "#5a4c58"
  :truant  => "#1b2f86"
  :teacher => "#8e1230"
}

table density(role: Role) -> F64 {
  :pupil              => 0.62
  :truant or :teacher => 0.8
}

pub fn draw_shade_on_floor(pen: Pen, scene: Scene) {
  for figure in scene.figures {
    desk = scene.room.seats[figure.owner].desk
    (x, y) = (F64(desk.x), floor_y(F64(desk.depth)))
    reach = half_width * figure.scale
    role = scene.room.seats[figure.shadow].role
    pen.global_alpha = density(role) * 0.75
    at_desk = "M{x + half_width} {y}H{x - half_width}"
    color = if role == :pupil { "#33242e" } else { ink(role) }
    shape(pen, color, "{at_desk}L{figure.x - reach} {wall_height}H{figure.x + reach}Z")
  }

  pen.global_alpha = 1.0
}

// The faces go on last, so that no shadow hides another's mark.
pub fn draw_on_wall(pen: Pen, scene: Scene) {
  for figure in scene.figures {
    stand(pen, figure, () => draw_outline(pen, scene.room.seats[figure.shadow]))
  }

  for figure in scene.figures {
    toward_door = (scene.door_middle() - figure.x).sign()
    stand(pen, figure, () => draw_face(pen, scene.room.seats[figure.shadow].role, toward_door))
  }
}

fn stand(pen: Pen, figure: Figure, draw: fn()) {
  at(pen, figure.x, wall_height, draw, scale: figure.scale)
}

fn draw_outline(pen: Pen, seat: Seat) {
  pen.global_alpha *= density(seat.role)
  shape(pen, ink(seat.role), looks.outline(seat.person))
}

fn draw_face(pen: Pen, role: Role, gaze: F64) {
  match role {
    :pupil => line(pen, "#f7e4bd", 1.2, "M-8 -80q2.5 2.5 5 0M3 -80q2.5 2.5 5 0")
    :truant => {
      for x in [-5.5, 5.5] {
        oval(pen, "#fff8dc", x, -81.0, 3.4, 4.0)
        oval(pen, ink(role), x + gaze * 1.5, -81.0, 1.7, 2.3)
      }

      shape(pen, "#fff8dc", "M-7 -74Q0 -72 7 -75Q2 -65 -7 -74Z")
      at(pen, 0.0, -45.0, () => shape(pen, "#ffd23f", looks.star))
    }
    :teacher => {
      draw_glasses(pen, "#ffe9d6")
      line(pen, "#ffe9d6", 1.3, "M-3.5 -70.5Q0 -72.5 3.5 -70.5M-7 -61L0 -52L7 -61")
    }
  }
}

pub fn draw_glasses(pen: Pen, color: Str) {
  for x in [-10.6, 1.4] {
    line(pen, color, 1.3, "M{x} -80a4.6 4.6 0 0 1 9.2 0a4.6 4.6 0 0 1 -9.2 0")
  }

  line(pen, color, 1.3, "M-1.4 -80H1.4")
}
