// A drag across the canvas, which slides the camera or changes the guess.
import extra/gestures
import ./game

var pointers = gestures.Pointers.new()

pub fn press(event: PointerEvent) { @pointers.press(event) }
pub fn lift(event: PointerEvent) { @pointers.lift(event) }
pub fn cancel(event: PointerEvent) { @pointers.cancel(event) }

// A drag moves the camera just as far on every rail, so that the hand can learn the scale.
pub fn move(event: PointerEvent) {
  motion = @pointers.move(event) else return

  // A drag of this length is a meter on the rail, or the whole of the slider.
  full_drag = min(0.75 * event.width, 800.0)
  amount = 100.0 * motion.dx / full_drag
  if game.is_sizing { game.nudge_guess(amount) } else { game.push(amount) }
}

// Whatever is pressed now moves nothing more.
pub fn stop() { @pointers = gestures.Pointers.new() }

// The context menu takes a mouse's release. A long touch opens none over a canvas, so it goes on.
pub fn stop_for_context_menu(event: PointerEvent) {
  if not event.touch and not event.pen { stop() }
}

// The look often ends in the middle of a drag, which mustn't go on to change the guess.
task stop_with_look {
  restart on game.is_sizing

  stop()
}
