// The carriage that slides the camera along its rail. Lengths are in centimeters from the middle.
import ./call { Sway }
import ./dive { Rail }
import ./sweep { Sweep }

// The share of the way to its target that it would cover in a second, at its present speed.
const eagerness = 10.0

// The player moves `target`, and the carriage glides after it, as something heavy would. During a
// sweep it drives itself.
pub type Carriage {
  pub readonly rail: Rail,
  pub readonly x: F64 = 0.0,
  target: F64 = 0.0,
  sweep: Sweep? = none,
}
  claim -@rail.reach() <= @x <= @rail.reach()

pub fn Carriage.new(rail: Rail) -> Carriage {
  claim result.rail == rail and result.x == 0.0

  Carriage { rail }
}

// Pushing against a stop stores nothing up, so the carriage leaves it at the first push back.
pub fn Carriage.push(edit self, distance: F64) { @send_to(@target + distance) }

pub fn Carriage.send_to(edit self, x: F64) {
  @target = within_stops(x, @rail)
  @sweep = none
}

pub fn Carriage.begin_sweep(edit self, sway: Sway) { @sweep = Sweep { from: @x, sway } }

pub fn Carriage.glide(edit self, seconds: F64) {
  if edit @sweep is some(sweep) {
    sweep.seconds += seconds
    @target = within_stops(sweep.x(), @rail)
    @x = @target
    if sweep.is_over() { @sweep = none }
    return
  }

  @x = within_stops(@x + (@target - @x) * (1.0 - (-eagerness * seconds).exp()), @rail)
}

fn within_stops(x: F64, rail: Rail) -> F64 {
  if x.is_nan() { 0.0 } else { x.clamp(-rail.reach(), rail.reach()) }
}
