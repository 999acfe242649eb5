import browser
import ./art/picture
import ./class { Class }
import ./lessons
import ./scene { Scene, Spot }

fn animate(canvas: HTMLCanvasElement) {
  pen = canvas.get_context("2d") else return
  class = Class(lessons.all[0].room)
  loop {
    picture.fit(canvas, pen)
    picture.draw(pen, Scene.of(class, Spot.of(class.room.hooks[class.lamp])))
    _ = await Window.next_frame()
  }
}

view Page() {
  <main>
    <canvas role="img" aria-label="The classroom" on.mount={await animate(element)}></canvas>
  </main>
}
