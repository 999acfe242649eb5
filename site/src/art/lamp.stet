// The lamp, and the stands whose hooks it hangs from.
import browser
import ../scene { Scene, Spot, floor_y }
import ./paint { Pen, at, box, disc, glow, line, oval, shape }

// A hook is this high above the spot that its lamp lights the room from.
const hook_height = 68.0

pub fn draw_stands(pen: Pen, scene: Scene) {
  for hook in scene.room.hooks {
    at(pen, F64(hook.x), floor_y(F64(hook.depth)), () => {
      oval(pen, "rgb(40 20 10 / 0.22)", 0.0, 0.0, 38.0, 10.0)
      oval(pen, "#33262a", -27.0, -2.0, 11.0, 4.0)
      line(pen, "#33262a", 4.0, "M-27 -2V-74C-27 -96 0 -96 0 -78")
      line(pen, "#f0c05a", 3.0, "M0 -79V-74C-6 -72 -5 -65 0 -65Q5 -65 5 -70")
    })
  }
}

pub fn draw(pen: Pen, lamp: Spot, seconds: F64) {
  flicker = (seconds * 7.0).sin() * (seconds * 3.1).sin()
  at(pen, lamp.x, floor_y(lamp.depth) - hook_height, () => {
    pen.global_composite_operation = :screen
    glow(pen, "255 214 130", 0.85, 0.0, 36.0, 120.0 + 5.0 * flicker)
    pen.global_composite_operation = :source_over
    pen.rotate(0.05 * (seconds * 2.2).sin())
    line(pen, "#3d2a22", 2.2, "M-7 12Q-8 0 0 0Q8 0 7 12")
    shape(pen, "#ffeeb0", "M-11 19Q-21 37 -11 53H11Q21 37 11 19Z")
    disc(pen, "#fffdf2", 0.0, 37.0, 11.0)
    shape(pen, "#ffab2e", "M{2.0 * flicker} 27Q9 40 0 45Q-9 40 {2.0 * flicker} 27Z")
    line(pen, "#a5502c", 1.5, "M-11 19Q-21 37 -11 53M11 19Q21 37 11 53")
    shape(pen, "#b8422f", "M-6 9H6L15 21H-15Z")
    box(pen, "#b8422f", -14.0, 52.0, 28.0, 8.0, radius: 3.0)
  })
}
