// Turns drags, held keys and the passing of time into moves in the game.
import browser
import extra/gestures
import ./game

// Centimeters a second.
const key_speed = 60.0

// A hidden tab gets no frames, so a long gap counts as a short one.
const longest_frame_ms = 250.0

var pointers = gestures.Pointers.new()
var held_keys = Set<Text>()

// After `let_go_of_keys`, a key that's still down goes on repeating, but that isn't a new move.
var is_awaiting_press = false

live is_sizing = game.phase is :sizing(_)

table direction_of(code: Str) -> Int {
  "ArrowLeft" or "KeyA"  => -1
  "ArrowRight" or "KeyD" => 1
  else                   => 0
}

task keep_time {
  var last_frame = await Window.next_frame()
  loop {
    now = await Window.next_frame()
    elapsed = (now - last_frame).clamp(0.0, longest_frame_ms) / 1000.0
    last_frame = now

    var direction = 0
    for code in @held_keys { direction += direction_of(code) }
    if direction != 0 { game.push(F64(direction.clamp(-1, 1)) * key_speed * elapsed) }
    game.advance(elapsed)
  }
}

// The look often ends in the middle of a drag, which mustn't go on to change the guess.
task end_drag_with_look {
  restart on @is_sizing

  drop_drag()
}

// A key that's let go in a menu, in a drag of text, in another window or page, or under a Mac's
// Command key is never reported. So the keys stop steering as any of those begins.
task release_keys {
  document.on_mousedown(event => if is_on_menu(event) { let_go_of_keys() })
  document.on_keydown(event => {
    if event.key == "Meta" or (is_on_menu(event) and may_open_menu(event.key)) { let_go_of_keys() }
  })

  document.on_contextmenu(_ => let_go_of_keys())
  document.on_dragstart(_ => let_go_of_keys())
  loop {
    await Window.wait_for(["blur", "pagehide"])
    @held_keys = Set<Text>()
  }
}

fn is_on_menu(event: Event) -> Bool { event.target?.as<HTMLSelectElement>() is not none }

fn may_open_menu(key: Str) -> Bool { key is " " | "Enter" | "F4" | "ArrowUp" | "ArrowDown" }

pub fn press_key(event: KeyEvent) {
  if direction_of(event.code) == 0 or event.ctrl or event.alt or event.meta { return }
  if game.phase is :log { return }
  if @is_awaiting_press and event.repeat { return event.prevent_default() }
  @is_awaiting_press = false

  // The arrows now belong to the slider, unless they've been held since the look.
  if @is_sizing and not @held_keys.has(event.code) { return }
  event.prevent_default()
  @held_keys.add(event.code)
}

// In practice, a slider that has the focus keeps the arrows, unless they're already steering.
pub fn keep_arrows(event: KeyEvent) {
  if event.code.starts_with("Arrow") and not @held_keys.has(event.code) { event.stop_propagation() }
}

pub fn release_key(event: KeyEvent) { @held_keys.swap_remove(event.code) }

// Nothing that's being held or dragged now will steer any further.
pub fn let_go() {
  let_go_of_keys()
  drop_drag()
}

fn let_go_of_keys() {
  @held_keys = Set<Text>()
  @is_awaiting_press = true
}

pub fn press(event: PointerEvent) { @pointers.press(event) }
pub fn lift(event: PointerEvent) { @pointers.lift(event) }
pub fn cancel(event: PointerEvent) { @pointers.cancel(event) }
pub fn drop_drag() { @pointers = gestures.Pointers.new() }

// A mouse's release goes to the menu. A long touch opens none over a canvas, so its drag goes on.
pub fn yield_to_menu(event: PointerEvent) {
  if not event.touch and not event.pen { drop_drag() }
}

// A drag moves the camera just as far on every rail, so that the hand can learn the scale.
pub fn drag(event: PointerEvent) {
  motion = @pointers.move(event) else return

  // A drag of this length is a meter on the rail, or the whole of the slider.
  full_drag = min(0.75 * event.width, 800.0)
  amount = 100.0 * motion.dx / full_drag
  if @is_sizing { game.nudge_guess(amount) } else { game.push(amount) }
}
