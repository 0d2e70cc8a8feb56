// Whether the player is being told that a save has failed.

pub type Save = log | unfinished_dive

// One notice serves for both, but a save that works takes back only its own.
var failed_saves = Set<Save>()

pub live is_shown = not @failed_saves.is_empty()

pub fn report(save: Save, has_failed: Bool) {
  if has_failed { @failed_saves.add(save) } else { @failed_saves.swap_remove(save) }
}

pub fn dismiss() { @failed_saves = Set<Save>() }
