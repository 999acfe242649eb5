// What's moving in the picture. It follows the game, and never holds it up.
import ./class { Class }
import ./game
import ./replay { Replay }
import ./scene { Scene, Spot }

// Each second, the lamp's distance from its goal shrinks by e to this power.
const lamp_speed = 11.0

var lamp = Spot { x: 500.0, depth: 480.0 }
var acting: Replay? = none
var seconds = 0.0

pub live is_replaying = @acting is not none

fn prefers_stillness() -> Bool { Window.matches_media("(prefers-reduced-motion: reduce)") }

// A move that's made during another's replay cuts that short.
pub fn replay_move(before: Class, after: Class) {
  @acting = if prefers_stillness() { none } else { Replay.of(before, after) }
}

pub fn stop_replay() { @acting = none }

pub fn scene_now() -> Scene {
  shown = if @acting is some(replay) { replay.scene(@lamp) } else { Scene.of(game.class, @lamp) }
  Scene { ..shown, seconds: @seconds }
}

task run_clock {
  var last_frame = await Window.next_frame()
  loop {
    now = await Window.next_frame()
    advance((now - last_frame) / 1000.0)
    last_frame = now
  }
}

fn advance(step: F64) {
  goal = Spot.of(game.class.room.hooks[game.class.lamp])
  is_still = prefers_stillness()
  if not is_still { @seconds += step }
  @lamp = @lamp.toward(goal, if is_still { 1.0 } else { 1.0 - (-lamp_speed * step).exp() })

  // Nothing happens to the shadows until the lamp has reached its hook.
  if (@lamp.x - goal.x).abs() > 2.0 { return }
  if edit @acting is some(replay) { replay.seconds += step }
  if @acting is some(replay) and replay.is_over() { @acting = none }
}
