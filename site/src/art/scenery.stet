// The empty classroom: its wall, its floor and the open door.
import browser
import math
import ../light { Span }
import ../scene { Scene, door_middle, floor_y, height, wall_height, width }
import ./paint { Pen, at, box, disc, glow, line, oval, shape, words }

const door_height = 206.0
const flag_colors: List<Text> = ["#d9705c", "#e3ad4f", "#6fa58a", "#6f93bd"]

pub fn draw_wall(pen: Pen, scene: Scene) {
  box(pen, "#e9c590", 0.0, 0.0, width, wall_height)
  box(pen, "#d3b582", 0.0, wall_height - 74.0, width, 74.0)
  for x in 20..1000 by 40 { box(pen, "#c8a875", F64(x), wall_height - 70.0, 1.5, 70.0) }
  box(pen, "#b8935f", 0.0, wall_height - 78.0, width, 5.0)
  draw_bunting(pen)

  // The pictures are faint, so that nobody takes one for a shadow.
  pen.global_alpha = 0.55
  if is_clear_of(scene.room.door, 250) { at(pen, 250.0, 124.0, () => draw_house_picture(pen)) }
  if is_clear_of(scene.room.door, 500) { at(pen, 500.0, 100.0, () => draw_clock(pen)) }
  if is_clear_of(scene.room.door, 740) { at(pen, 740.0, 124.0, () => draw_map(pen)) }
  pen.global_alpha = 1.0

  glow(pen, "255 246 214", 0.6, scene.lamp.x, wall_height - 60.0, 560.0)
}

fn is_clear_of(door: Span, x: Int) -> Bool {
  not door.touches(Span { left: x - 65, right: x + 65 })
}

fn draw_bunting(pen: Pen) {
  for i in 0..26 {
    x = 25.0 + F64(i) * 38.0
    sag = (F64(i) / 12.5 * math.pi).sin().abs() * 16.0
    at(pen, x, 8.0 + sag, () => {
      shape(pen, flag_colors[i % flag_colors.size], "M-17 0H17L0 34Z")
      words(pen, "#fff6e0", 13.0, "{Char(u8(65 + i))}", 0.0, 11.0)
    })
  }
}

fn draw_house_picture(pen: Pen) {
  pen.rotate(-0.05)
  box(pen, "#fffaf0", -42.0, -32.0, 84.0, 64.0, radius: 2.0)
  line(pen, "#c8553d", 2.5, "M-26 20V-2L-10 -17L6 -2V20M-14 20V7H-6V20")
  line(pen, "#5b9a68", 2.5, "M-36 22Q0 17 36 23M24 20V8")
  disc(pen, "#f2b632", 24.0, -16.0, 8.0)
  disc(pen, "#d96a9b", 24.0, 6.0, 4.0)
}

fn draw_clock(pen: Pen) {
  disc(pen, "#8a5a3a", 0.0, 0.0, 28.0)
  disc(pen, "#fffaf0", 0.0, 0.0, 24.0)
  line(pen, "#4a3626", 1.5, "M0 -21V-18M21 0H18M0 21V18M-21 0H-18")
  line(pen, "#4a3626", 2.5, "M-7 -15L0 0L12 -1")
}

fn draw_map(pen: Pen) {
  box(pen, "#8a5a3a", -58.0, -40.0, 116.0, 5.0, radius: 2.0)
  box(pen, "#a9d0d6", -54.0, -35.0, 108.0, 68.0)
  shape(pen, "#7fae72", "M-46 -24Q-28 -31 -18 -22L-27 -7Q-13 2 -24 24Q-33 10 -32 -5Z")
  shape(
    pen,
    "#7fae72",
    "M-4 -22Q24 -32 46 -21Q40 -3 22 -7Q17 6 9 19Q2 4 -6 -4ZM31 13Q46 7 45 22H33Z",
  )
}

pub fn draw_floor(pen: Pen, scene: Scene) {
  box(pen, "#7d5439", 0.0, wall_height, width, height - wall_height)
  for row in 0..15 {
    y = wall_height + F64(row) * 30.0
    if row % 2 == 1 { box(pen, "#82593c", 0.0, y, width, 30.0) }
    box(pen, "#68432d", 0.0, y, width, 1.2)
    for x in row * 97 % 240..1000 by 240 { box(pen, "#68432d", F64(x), y, 1.2, 30.0) }
  }

  box(pen, "#4f3222", 0.0, wall_height, width, 4.0)
  pen.save()
  pen.clip(Path2D("M0 {wall_height}H{width}V{height}H0Z"))
  glow(pen, "255 208 130", 0.72, scene.lamp.x, floor_y(scene.lamp.depth), 720.0)
  pen.restore()
}

// The door's frame covers just the stretch of wall that the rules call the door.
pub fn draw_door(pen: Pen, scene: Scene) {
  door = scene.room.door
  half = F64(door.right - door.left) / F64(2 * door.per)
  at(pen, door_middle(scene.room), wall_height, () => {
    box(pen, "#6b4129", -half, -door_height, 2.0 * half, door_height + 4.0, radius: 3.0)
    pen.save()
    pen.clip(Path2D("M{7.0 - half} {7.0 - door_height}H{half - 7.0}V4H{7.0 - half}Z"))
    draw_playground(pen)
    pen.restore()

    // The door itself has swung outward, and daylight spills in over the floor.
    shape(
      pen,
      "#a8683c",
      "M{half - 7.0} {7.0 - door_height}V4L{half - 21.0} -14V{22.0 - door_height}Z",
    )
    disc(pen, "#ffd76b", half - 17.0, -96.0, 2.2)
    daylight = pen.create_linear_gradient(0, 4, 0, 96)
    daylight.add_color_stop(0, "rgb(235 250 225 / 0.5)")
    daylight.add_color_stop(1, "rgb(235 250 225 / 0)")
    pen.fill_style = daylight
    pen.fill(Path2D("M{7.0 - half} 4H{half - 7.0}L{half + 28.0} 96H{-half - 28.0}Z"))
    box(pen, "#2c7a55", -27.0, -door_height - 24.0, 54.0, 19.0, radius: 4.0)
    words(pen, "#eafff2", 12.0, "EXIT", 0.0, -door_height - 14.0)
  })
}

fn draw_playground(pen: Pen) {
  box(pen, "#a5dcf7", -60.0, -door_height, 120.0, door_height)
  disc(pen, "#fff3b0", -22.0, -170.0, 15.0)
  oval(pen, "#ffffff", 12.0, -142.0, 20.0, 7.0)
  disc(pen, "#ffffff", 8.0, -148.0, 9.0)
  oval(pen, "#a2d77f", 30.0, -50.0, 80.0, 38.0)
  box(pen, "#86573a", -33.0, -100.0, 5.0, 40.0)
  disc(pen, "#4f9f5c", -30.0, -106.0, 17.0)
  oval(pen, "#7fc566", -20.0, -8.0, 100.0, 60.0)
  shape(pen, "#f0dfae", "M-24 4Q-6 -22 -8 -44H2Q14 -22 24 4Z")
}

// The corners of the room, which the lamp hardly reaches.
pub fn draw_dusk(pen: Pen, scene: Scene) {
  fade = pen.create_radial_gradient(scene.lamp.x, 430, 260, width / 2.0, 330, 760)
  fade.add_color_stop(0, "rgb(28 16 44 / 0)")
  fade.add_color_stop(1, "rgb(28 16 44 / 0.55)")
  pen.fill_style = fade
  pen.fill_rect(0, 0, width, height)
}
