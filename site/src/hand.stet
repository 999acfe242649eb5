// The player's hand on the lamp. Holding it up to a hook shows what would happen there, and only
// hanging it is a move.
import ./game
import ./grip { Grip }
import ./scene { Spot }
import ./tally { Tally }

// The hook that has the pointer or the keyboard's focus.
var pointed_at: Int? = none
var held: Grip? = none

// Nobody is holding the lamp once the game is over.
tested claim @held is none or game.class.outcome() == :playing

live nearest_hook = if @held is some(held) {
  held.hook_in_reach(game.class.room)
} else {
  @pointed_at
}

// The game as it would be if the lamp were hung where it's being held.
pub live forecast: Tally? = if @nearest_hook is some(hook) {
  game.tally.after_move(hook)
} else {
  none
}

pub live is_carrying = @held is not none and @nearest_hook != game.class.lamp
pub live is_between_hooks = @held is not none and @nearest_hook is none

pub live lamp_spot = match @held {
  some(grip) if @is_between_hooks => grip.lamp_spot()
  else => Spot.of(game.class.room.hooks[@forecast?.class.lamp else game.class.lamp])
}

pub fn point_at(hook: Int) { @pointed_at = hook }

pub fn look_away_from(hook: Int) {
  if @pointed_at == hook { @pointed_at = none }
}

// `zoom` is how many of the screen's pixels there are to a unit of the scene.
pub fn press(hook: Int, event: PointerEvent, zoom: F64) {
  if event.button != 0 or @held is not none { return }

  // A browser reports a press even on a disabled hook.
  if game.class.outcome() != :playing { return }
  start = Spot.of(game.class.room.hooks[hook])
  pressed_at = (event.client_x, event.client_y)
  @held = Grip { pointer: event.id, start, pressed_at, zoom, spot: start }
}

pub fn move_over(hook: Int, event: PointerEvent) {
  if edit @held is some(grip) {
    if grip.pointer == event.id { grip.drag_to(event.client_x, event.client_y) }
    return
  }

  // After a drag is called off, its button still hears the pointer from outside its edges.
  is_inside = 0.0 <= event.x <= event.width and 0.0 <= event.y <= event.height
  if is_inside and not event.touch { point_at(hook) } else { look_away_from(hook) }
}

pub fn release(event: PointerEvent) {
  if @held?.pointer != event.id { return }
  target = @nearest_hook
  let_go()
  if target is some(hook) { game.hang_lamp(hook) }
}

// Sends the lamp back to its hook.
pub fn let_go() {
  @held = none
  @pointed_at = none
}

// A button that's let go in another window is never reported.
task let_go_on_leaving {
  loop {
    await Window.wait_for(["blur"])
    let_go()
  }
}
