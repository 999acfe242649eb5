// What's moving in the picture. It follows the game, and never holds it up.
import ./game
import ./hand
import ./preview { Placard }
import ./replay { Replay }
import ./report { Report }
import ./scene { Scene, Spot }

// Each second, the lamp's distance from its goal shrinks by e to this power.
const lamp_speed = 11.0

var lamp = Spot { x: 500.0, depth: 480.0 }
var acting: Replay? = none
var seconds = 0.0

pub live is_replaying = @acting is not none

fn prefers_stillness() -> Bool { Window.matches_media("(prefers-reduced-motion: reduce)") }

// A move that's made during another's replay cuts that short.
pub fn start_replay(replay: Replay) {
  @acting = if prefers_stillness() { none } else { replay }
}

pub fn stop_replay() { @acting = none }

pub fn scene_now() -> Scene {
  if @acting is some(replay) { return Scene { ..replay.scene(@lamp), seconds: @seconds } }
  Scene { ..Scene.of(game.class, @lamp), seconds: @seconds }
}

// A preview's signs wait for any replay to end, and for the lamp to come near its hook.
pub fn signs_now(shown: Scene) -> List<Placard> {
  if @is_replaying { return [] }
  next = hand.forecast else return []
  is_near = (@lamp.x - hand.lamp_spot.x).abs() < 25.0
  if is_near { preview.signs_for(shown, Report.of(game.class, next.class)) } else { [] }
}

task run_clock {
  var last_frame = await Window.next_frame()
  loop {
    now = await Window.next_frame()
    advance((now - last_frame) / 1000.0)
    last_frame = now
  }
}

fn advance(step: F64) {
  // Pointing at a hook waits for the replay to end, but picking up the lamp doesn't.
  if hand.is_carrying { stop_replay() }
  goal = if @is_replaying {
    Spot.of(game.class.room.hooks[game.class.lamp])
  } else {
    hand.lamp_spot
  }

  is_still = prefers_stillness()
  if not is_still { @seconds += step }
  @lamp = @lamp.toward(goal, if is_still { 1.0 } else { 1.0 - (-lamp_speed * step).exp() })

  // Nothing happens to the shadows until the lamp has reached its hook.
  if (@lamp.x - goal.x).abs() > 2.0 { return }
  if edit @acting is some(replay) { replay.seconds += step }
  if @acting is some(replay) and replay.is_over() { @acting = none }
}
