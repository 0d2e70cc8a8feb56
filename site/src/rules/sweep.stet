// The camera's one trip to each side and back to the middle, which shows a sway over again.
import math { tau }
import ./call { Sway }

// It sets off from wherever the camera was. Lengths are in centimeters from the middle of the rail.
pub data Sweep { from: F64, sway: Sway, seconds: F64 = 0.0 }

// It rests at each side for longer than the longest frame, so that both are seen.
const leg_seconds = 1.0
const rest_seconds = 0.3

pub fn Sweep.is_over(self) -> Bool { @seconds >= 4.0 * leg_seconds + 2.0 * rest_seconds }

pub fn Sweep.x(self) -> F64 {
  reach = F64(@sway) / 2.0
  across = @seconds - leg_seconds - rest_seconds
  back = across - 2.0 * leg_seconds - rest_seconds
  if across < 0.0 { return eased(@from, reach, @seconds / leg_seconds) }
  if back < 0.0 { return eased(reach, -reach, across / (2.0 * leg_seconds)) }
  eased(-reach, 0.0, back / leg_seconds)
}

fn eased(from: F64, to: F64, progress: F64) -> F64 {
  if progress >= 1.0 { return to }
  from + (to - from) * (1.0 - (progress * tau / 2.0).cos()) / 2.0
}
