// The people at their desks.
import browser
import ../room { Role, Seat }
import ../scene { Scene, floor_y }
import ./looks { head_radius, head_y }
import ./paint { Pen, at, box, disc, line, oval, shape, width_of_words, words }
import ./shadows

// Sitting down takes this much off everyone's height.
const seated = 10.0

// A name should have 8 of the screen's pixels. The rest allows for a canvas's rounded width.
const least_name_pixels = 8.1

// Names grow as the picture shrinks, until it's 338 pixels wide. Any larger, and they'd reach the
// pupils in the next row.
fn name_size(zoom: F64) -> F64 { (least_name_pixels / zoom).clamp(14.0, 24.0) }

// The front of a desk grows with the name on it.
fn front_height(type_size: F64) -> F64 { max(23.0, type_size + 4.0) }

// `zoom` is how many of the screen's pixels there are to a unit of the scene.
pub fn draw_all(pen: Pen, scene: Scene, zoom: F64) {
  // Each desk has its own person's name, and nothing else here is written on.
  claim words.calls.size == scene.room.seats.size
  claim every seat in scene.room.seats { draw_name(seat: seat) called }

  seats = scene.room.seats
  type_size = name_size(zoom)
  for number in List.filled_by(seats.size, i => i).sorted_by(i => seats[i].desk.depth) {
    seat = seats[number]
    x = F64(seat.desk.x)
    owned = scene.figures.first_where(it => it.owner == number).map(it => seats[it.shadow].role)
    gaze = ((scene.lamp.x - x) / 120.0).clamp(-2.0, 2.0)
    at(pen, x, floor_y(F64(seat.desk.depth)), () => {
      at(pen, 0.0, seated, () => draw_person(pen, seat, gaze, has_shadow: owned is not none))
      draw_desk(pen, seat, type_size)
      if owned is some(role) { at(pen, 33.0, -33.0, () => draw_badge(pen, role)) }
    })
  }

  // The names come last, so that nobody's head or badge can hide one.
  for seat in seats { draw_name(pen, seat, type_size) }
}

fn draw_name(pen: Pen, seat: Seat, type_size: F64) {
  claim words.calls.size == 1 and words(text: seat.person.title, x: F64(seat.desk.x)) called

  y = floor_y(F64(seat.desk.depth)) - 23.0 + front_height(type_size) / 2.0
  words(pen, "#fff6e0", type_size, seat.person.title, F64(seat.desk.x), y)
}

fn draw_person(pen: Pen, seat: Seat, gaze: F64, has_shadow: Bool = true) {
  look = looks.look(seat.person)
  shape(pen, look.shirt, "M-22 -30V-46Q-22 -62 0 -64Q22 -62 22 -46V-30Z")
  shape(pen, "#fff8ec", "M-9 -63L0 -66L9 -63L5 -56L0 -61L-5 -56Z")
  shape(pen, look.hair, looks.hairdo(seat.person))
  disc(pen, look.skin, 0.0, head_y, head_radius - 1.0)
  shape(pen, look.hair, "M-15 -84A15.5 15.5 0 0 1 15 -84Q0 -91 -15 -84Z")
  for x in [-6.0, 6.0] {
    disc(pen, "#2b1d1d", x + gaze, -79.5, 1.8)
    oval(pen, "rgb(230 90 80 / 0.3)", x * 1.5, -74.5, 2.8, 1.8)
  }

  if seat.role == :teacher { shadows.draw_glasses(pen, "#5a3324") }

  // Anyone whose shadow has gone is open-mouthed.
  if has_shadow {
    line(pen, "#6b2f27", 1.3, "M-3 -72.5Q0 -70 3 -72.5")
  } else {
    oval(pen, "#6b2f27", 0.0, -71.5, 2.4, 3.0)
  }
}

fn draw_desk(pen: Pen, seat: Seat, type_size: F64) {
  is_teachers = seat.role == :teacher
  oval(pen, "rgb(40 20 10 / 0.25)", 0.0, 3.0, 42.0, 7.0)
  for x in [-34.0, 29.0] { box(pen, "#4a2d1c", x, -8.0, 5.0, 14.0) }
  wood = if is_teachers { "#6e3b26" } else { "#a86c3a" }
  width = max(74.0, width_of_words(pen, type_size, seat.person.title) + 8.0)
  box(pen, wood, -width / 2.0, -24.0, width, front_height(type_size), radius: 2.0)
  shape(pen, if is_teachers { "#9c5a38" } else { "#e2ad6a" }, "M-36 -35H36L40 -23H-40Z")
  shape(pen, "#fffaf0", "M-12 -33H12L14 -25H-14Z")
  line(pen, "#b9a98f", 1.0, "M0 -33V-25")
  for x in [-17.0, 17.0] { oval(pen, looks.look(seat.person).skin, x, -32.0, 5.0, 3.5) }
  if is_teachers {
    disc(pen, "#d93a32", -30.0, -33.0, 5.5)
    line(pen, "#4f9f5c", 2.0, "M-30 -38l3 -3")
  }
}

// A desk wears the mark of the shadow that it owns.
fn draw_badge(pen: Pen, role: Role) {
  if role == :pupil { return }
  disc(pen, "#fff6e0", 0.0, 0.0, 13.0)
  disc(pen, shadows.ink(role), 0.0, 0.0, 11.5)
  pen.scale(0.85, 0.85)
  if role == :truant {
    shape(pen, "#ffd23f", looks.star)
  } else {
    shape(pen, "#fff6e0", looks.mortarboard)
  }
}
