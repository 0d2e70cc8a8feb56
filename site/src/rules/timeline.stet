// What follows a guess: the lasers land, a ruler unrolls, and a diver swims up to the animal.
import ./animal { Animal }
import ./camera { Point }

pub data Timeline { seconds: F64 = 0.0 }

// Each of these goes from 0 to 1.
pub fn Timeline.beam_progress(self) -> F64 { @progress(0.1, 0.6) }
pub fn Timeline.ruler_progress(self) -> F64 { eased(@progress(0.6, 1.3)) }
fn Timeline.diver_progress(self) -> F64 { eased(@progress(0.6, 2.4)) }

pub fn Timeline.has_landed(self) -> Bool { @beam_progress() == 1.0 }

// Where the diver's mask is. She's at the animal's own distance, so the two are to scale.
pub fn Timeline.diver_mask(self, animal: Animal) -> Point? {
  if not @has_landed() { return none }
  spans_left = 0.55 + 2.0 * (1.0 - @diver_progress())
  Point { ..animal.position(), x: -spans_left * F64(animal.span) }
}

fn Timeline.progress(self, from: F64, to: F64) -> F64 {
  ((@seconds - from) / (to - from)).clamp(0.0, 1.0)
}

fn eased(progress: F64) -> F64 { 1.0 - (1.0 - progress).powi(3) }
