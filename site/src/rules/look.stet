// The few seconds in which the player slides the camera and watches one animal.
import ./animal { Animal }
import ./call { Sway }
import ./carriage { Carriage }
import ./dive { Sighting }

pub const look_seconds = 6.0

// The clock doesn't start until the first push, so nobody loses a look while reading.
pub type Look {
  pub readonly animal: Animal,
  pub readonly carriage: Carriage,
  pub readonly leftmost: F64 = 0.0,
  pub readonly rightmost: F64 = 0.0,
  pub readonly has_started: Bool = false,
  pub readonly seconds_left: F64 = look_seconds,
}
  claim -@carriage.rail.reach() <= @leftmost <= @carriage.x
  claim @carriage.x <= @rightmost <= @carriage.rail.reach()

pub fn Look.new(sighting: Sighting) -> Look {
  claim result.animal == sighting.animal and result.carriage.rail == sighting.rail
  claim result.carriage.x == 0.0 and result.leftmost == 0.0 and result.rightmost == 0.0
  claim not result.has_started and result.seconds_left == 6.0

  Look { animal: sighting.animal, carriage: Carriage(sighting.rail) }
}

pub fn Look.is_over(self) -> Bool { @seconds_left <= 0.0 }

pub fn Look.push(edit self, distance: F64) {
  claim @animal == old @animal and @carriage.x == old @carriage.x
  claim @leftmost == old @leftmost and @rightmost == old @rightmost
  claim @carriage.rail == old @carriage.rail and identical(@seconds_left, old @seconds_left)
  claim @has_started == (old @has_started or distance != 0.0)

  if distance == 0.0 { return }
  @has_started = true
  @carriage.push(distance)
}

pub fn Look.advance(edit self, seconds: F64) {
  // The animal holds its position, and the ends of the sway are places where the camera has been.
  claim @animal == old @animal
  claim @leftmost == min(old @leftmost, @carriage.x)
  claim @rightmost == max(old @rightmost, @carriage.x)
  claim if old @is_over() { @carriage.x == old @carriage.x }
  claim @carriage.rail == old @carriage.rail and @has_started == old @has_started

  // Nothing happens before the first push. From then on, the clock loses the time that passes.
  claim if not @has_started { identical(self, old self) }
  claim if @has_started and old @seconds_left > 0.0 and 0.0 <= seconds <= 1000.0 {
    @seconds_left == max(old @seconds_left - seconds, 0.0)
  }

  if not @has_started or @is_over() { return }
  @follow(min(seconds, @seconds_left))
  @seconds_left = max(@seconds_left - seconds, 0.0)
}

// Lets the camera follow the pushes, without running the clock.
pub fn Look.follow(edit self, seconds: F64) {
  claim @leftmost == min(old @leftmost, @carriage.x)
  claim @rightmost == max(old @rightmost, @carriage.x)

  @carriage.glide(seconds)
  @leftmost = min(@leftmost, @carriage.x)
  @rightmost = max(@rightmost, @carriage.x)
}

// Going over the same stretch again shows nothing new, so it adds nothing.
pub fn Look.sway(self) -> Sway {
  claim (F64(result) - (@rightmost - @leftmost)).abs() <= 0.501
  claim result <= @carriage.rail.length

  (@rightmost - @leftmost).round().to_int_clamped(0, @carriage.rail.length)
}
