// What a tab keeps of its dive, so that it can be resumed.
import json { Json }
import ./call { Sway }
import ./dive { Dive }
import ./sizing { Notch }

// `sway` is there once the next sighting's look has begun. Resuming then goes straight to the
// guess, since a second look would be movement that the log never heard of. `notch` is that guess,
// once it's been changed.
pub data Bookmark is Json { dive: Dive? = none, sway: Sway? = none, notch: Notch? = none }

// Returns none if the text is damaged.
pub fn from_text(text: Str) -> Bookmark? { json.try_decode<Bookmark>(text) }

// A page held one bookmark as it was put away, and finds that another has been saved since. That's
// the newer, unless it's from earlier in the same dive.
pub fn newer(held: Bookmark, found: Bookmark) -> Bookmark {
  claim result == held or result == found
  claim if held.dive is some(ours)
      and found.dive is some(theirs)
      and ours.first_drawn() == theirs.first_drawn() {
    // No call is undone, and at the same sighting no skip or look is given back.
    result.dive is some(kept)
      and kept.answers.size == max(ours.answers.size, theirs.answers.size)
      and if ours.answers.size == theirs.answers.size {
        kept.skips_used() == max(ours.skips_used(), theirs.skips_used())
          and if ours.skips_used() == theirs.skips_used() {
            (result.sway is none) == (held.sway is none and found.sway is none)
          }
      }
  } else {
    result == found
  }

  (some(ours), some(theirs)) = (held.dive, found.dive) else return found
  is_same_dive = ours.first_drawn() == theirs.first_drawn()
  if is_same_dive and progress(theirs, found.sway) < progress(ours, held.sway) {
    held
  } else {
    found
  }
}

// This only grows as a dive is played.
fn progress(dive: Dive, sway: Sway?) -> (Int, Int, Int) {
  (dive.answers.size, dive.skips_used(), if sway is some(covered) { covered } else { -1 })
}
