// The picture of the classroom, with a button over each hook.
import browser
import ./art/picture
import ./game
import ./hand
import ./light { Hook }
import ./motion
import ./scene

// A hook's button covers its stand. These are in the scene's units.
const button_width = 98.0
const button_above = 100.0
const button_below = 34.0

fn animate(canvas: HTMLCanvasElement) {
  pen = canvas.get_context("2d") else return
  loop {
    picture.fit(canvas, pen)
    shown = motion.scene_now()
    picture.draw(pen, shown, motion.signs_now(shown))
    _ = await Window.next_frame()
  }
}

pub view Classroom() {
  <div class="classroom">
    <canvas role="img" aria-label="The classroom" on.mount={await animate(element)}></canvas>
    for number, hook in game.class.room.hooks key number {
      <HookButton number={number} hook={hook}/>
    }
    if game.is_stuck and not motion.is_replaying { <DeadEnd/> }
  </div>
}

view DeadEnd() {
  <div class="dead-end" role="alert">
    <span>"There’s no way to win from here."</span>
    <button class="primary small" on.click={game.rewind()}>"Rewind"</button>
  </div>
}

// A press leaves its hook with the focus too, which it's given again whenever the window is.
fn is_keyboard_on_a_hook() -> Bool { document.query_selector(".hook:focus-visible") is not none }

view HookButton(number: Int, hook: Hook) {
  <button
    class="plain hook"
    aria-label="Hook {number + 1}"
    aria-pressed={game.class.lamp == number}
    disabled={game.class.outcome() != :playing}
    style.left="{100.0 * (F64(hook.x) - button_width / 2.0) / scene.width}%"
    style.top="{100.0 * (scene.floor_y(F64(hook.depth)) - button_above) / scene.height}%"
    style.width="{100.0 * button_width / scene.width}%"
    style.height="{100.0 * (button_above + button_below) / scene.height}%"
    class.hinted={game.hinted_hook == number}
    class.tried={hand.forecast?.class.lamp == number}
    on.focus={if is_keyboard_on_a_hook() { hand.point_at(number) }}
    on.blur={hand.look_away_from(number)}
    on.pointerdown={hand.press(number, event, event.width / button_width)}
    on.pointermove={hand.move_over(number, event)}
    on.pointerleave={hand.look_away_from(number)}
    on.pointerup={hand.release(event)}
    on.pointercancel={hand.let_go()}
    // A pointer's click has been dealt with by now. One with no count comes from the keyboard.
    on.click={if event.click_count == 0 { game.hang_lamp(number) }}
  >
    <span>"{number + 1}"</span>
  </button>
}

pub view Caption() {
  <p class="caption" role="status">
    if hand.is_between_hooks {
      <span class="maybe">
        "Let go here, and the lamp goes back to hook {game.class.lamp + 1}."
      </span>
    } else if hand.forecast is some(next) and not motion.is_replaying {
      <span class="maybe">
        <b>"If you hang it on hook {next.class.lamp + 1}: "</b>
        {game.tally.words_for(next)}
      </span>
    } else {
      <span>{game.news}</span>
    }
  </p>
}
