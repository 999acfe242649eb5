// The picture of the classroom, with a button over each hook.
import browser
import ./art/picture
import ./game
import ./light { Hook }
import ./motion
import ./scene

// A hook's button covers its stand. These are in the scene's units.
const button_width = 98.0
const button_above = 100.0
const button_below = 34.0

fn animate(canvas: HTMLCanvasElement) {
  pen = canvas.get_context("2d") else return
  loop {
    picture.fit(canvas, pen)
    picture.draw(pen, motion.scene_now())
    _ = await Window.next_frame()
  }
}

pub view Classroom() {
  <div class="classroom">
    <canvas role="img" aria-label="The classroom" on.mount={await animate(element)}></canvas>
    for number, hook in game.class.room.hooks key number {
      <HookButton number={number} hook={hook}/>
    }
  </div>
}

view HookButton(number: Int, hook: Hook) {
  <button
    class="plain hook"
    aria-label="Hook {number + 1}"
    aria-pressed={game.class.lamp == number}
    disabled={game.class.outcome() != :playing}
    style.left="{100.0 * (F64(hook.x) - button_width / 2.0) / scene.width}%"
    style.top="{100.0 * (scene.floor_y(F64(hook.depth)) - button_above) / scene.height}%"
    style.width="{100.0 * button_width / scene.width}%"
    style.height="{100.0 * (button_above + button_below) / scene.height}%"
    on.click={game.hang_lamp(number)}
  >
    <span>"{number + 1}"</span>
  </button>
}
