// An animal being measured, from the moment that the lasers are fired, in a dive or in practice.
import ./call { Call }
import ./carriage { Carriage }
import ./dive { Rail }
import ./ghost { Ghost }
import ./timeline { Timeline }

// The call has been made, so the carriage's moves are no part of its sway.
pub type Measuring {
  pub readonly call: Call,
  pub readonly timeline: Timeline = Timeline {},
  pub readonly carriage: Carriage,
}

// The camera starts in the middle of this rail.
pub fn Measuring.new(call: Call, rail: Rail) -> Measuring {
  Measuring { call, carriage: Carriage(rail) }
}

pub fn Measuring.has_landed(self) -> Bool { @timeline.has_landed() }

// It waits for the lasers to land, unless it's asked for early.
pub fn Measuring.ghost(self, is_early: Bool = false) -> Ghost? {
  if is_early or @has_landed() { Ghost(@call.animal, @call.guess) } else { none }
}

pub fn Measuring.push(edit self, distance: F64) { @carriage.push(distance) }

pub fn Measuring.show_sway(edit self) { @carriage.begin_sweep(@call.sway) }

pub fn Measuring.advance(edit self, seconds: F64) {
  @timeline.seconds += seconds
  @carriage.glide(seconds)
}
