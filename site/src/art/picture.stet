// Paints a whole scene, from the back of the room to the front.
import browser
import ../preview { Placard }
import ../scene { Scene }
import ./desks
import ./lamp
import ./paint { Pen }
import ./scenery
import ./shadows
import ./signs

// A canvas with more pixels across than this is slow to paint, and looks no better.
const most_pixels = 2000

// Gives the canvas a pixel for each of the screen's, and has the pen draw in the scene's units.
pub fn fit(canvas: HTMLCanvasElement, pen: Pen) {
  pixels = (F64(canvas.client_width) * window.device_pixel_ratio).to_int_clamped(1, most_pixels)
  scale = F64(pixels) / scene.width
  rows = (scene.height * scale).to_int_clamped(1, most_pixels)
  if canvas.width != pixels { canvas.width = pixels }
  if canvas.height != rows { canvas.height = rows }
  pen.set_transform(scale, 0, 0, scale, 0, 0)
}

pub fn draw(pen: Pen, shown: Scene, placards: [Placard]) {
  scenery.draw_wall(pen, shown)
  scenery.draw_floor(pen, shown)
  scenery.draw_dusk(pen, shown)
  scenery.draw_door(pen, shown)
  shadows.draw_shade_on_floor(pen, shown)
  shadows.draw_on_wall(pen, shown)
  desks.draw_all(pen, shown, F64(pen.canvas.client_width) / scene.width)
  signs.draw_all(pen, placards)
  lamp.draw_stands(pen, shown)
  lamp.draw(pen, shown.lamp, shown.seconds)
}
