// Turns the passing of time, and the keys that are held meanwhile, into moves in the game.
import ./drag
import ./game
import ./keys

// Centimeters a second.
const key_speed = 60.0

// A hidden tab gets no frames, so a long gap counts as a short one.
const longest_frame_ms = 250.0

task keep_time {
  var last_frame = await Window.next_frame()
  loop {
    now = await Window.next_frame()
    elapsed = (now - last_frame).clamp(0.0, longest_frame_ms) / 1000.0
    last_frame = now

    direction = keys.steering()
    if direction != 0 { game.push(F64(direction) * key_speed * elapsed) }
    game.advance(elapsed)
  }
}

// Nothing that's being held or dragged now will steer any further.
pub fn stop_steering() {
  keys.suspend()
  drag.stop()
}
