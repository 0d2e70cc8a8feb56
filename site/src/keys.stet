// The keys that are being held to steer.
import browser
import ./game

var held_keys = Set<Text>()

// Whether a key that repeats is passed over, because it was down before the keys were suspended.
var is_suspended = false

table direction_of(code: Str) -> Int {
  "ArrowLeft" or "KeyA"  => -1
  "ArrowRight" or "KeyD" => 1
  else                   => 0
}

// This is -1 for left, 1 for right or 0, so two keys are no faster than one.
pub fn steering() -> Int {
  var total = 0
  for code in @held_keys { total += direction_of(code) }
  total.clamp(-1, 1)
}

pub fn press(event: KeyEvent) {
  if direction_of(event.code) == 0 or event.ctrl or event.alt or event.meta { return }
  if game.phase is :log { return }
  if @is_suspended and event.repeat { return event.prevent_default() }
  @is_suspended = false

  // The arrows now belong to the slider, unless they've been held since the look.
  if game.is_sizing and not @held_keys.has(event.code) { return }
  event.prevent_default()
  @held_keys.add(event.code)
}

pub fn lift(event: KeyEvent) { @held_keys.swap_remove(event.code) }

// In practice, a slider that has the focus keeps the arrows, unless they're already steering.
pub fn keep_arrows(event: KeyEvent) {
  if event.code.starts_with("Arrow") and not @held_keys.has(event.code) { event.stop_propagation() }
}

// The keys stop steering, but one that's really still down starts again as it repeats.
fn forget() { @held_keys = Set<Text>() }

// The keys stop steering until one is pressed afresh.
pub fn suspend() {
  forget()
  @is_suspended = true
}

// A key that comes up in a dropdown, the context menu, a drag of text, another window or page, or
// under a Mac's Command key is never reported. So the keys stop steering as any of those begins.
task stop_before_unheard_lifts {
  // The page keeps the focus through these, so a late repeat mustn't take the key up again.
  document.on_mousedown(event => if is_on_dropdown(event) { suspend() })
  document.on_keydown(event => if event.key == "Meta" or may_open_dropdown(event) { suspend() })
  document.on_contextmenu(_ => suspend())
  document.on_dragstart(_ => suspend())

  // After these, no repeat comes until the player is back, and then it's from a key that's held.
  loop {
    await Window.wait_for(["blur", "pagehide"])
    forget()
  }
}

fn is_on_dropdown(event: Event) -> Bool { event.target?.as<HTMLSelectElement>() is not none }

fn may_open_dropdown(event: KeyboardEvent) -> Bool {
  is_on_dropdown(event) and event.key is " " | "Enter" | "F4" | "ArrowUp" | "ArrowDown"
}
