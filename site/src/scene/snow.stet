// Marine snow: specks that sink slowly at every distance. Lengths are in centimeters.
import math { tau }
import random { Rng }
import ../rules/animal { Animal }
import ../rules/camera { Point }

// The snow begins well in front of the nearest animal, and ends well behind the farthest.
const nearest = 50.0
const farthest = 4000.0

// How far the snow spreads from the line of sight, for each centimeter of distance.
pub const spread_across = 0.8
pub const spread_down = 0.55

// This keeps the edge of the snow out of sight when the camera is at a stop.
const margin = 45.0

// An animal hangs somewhere along a lane, which has no specks in it. The lane's spread is the
// animal's half width, a sixth of its distance, with room for a speck's halo and its wandering.
const lane_start = 150.0
const lane_end = 1800.0
const lane_spread = 0.18

pub type Speck {
  pub readonly start: Point,
  pub readonly radius: F64,
  pub readonly brightness: F64,
  sinking_speed: F64,
  phase: F64,
}
  // An animal hides the specks behind it, so counting the others mustn't tell its distance. A speck
  // is in front of every animal, or behind them all, or starts off to the side of them.
  claim every one: Animal, other: Animal {
    (@start.z > one.position().z) == (@start.z > other.position().z)
      or @start.x.abs() >= 0.18 * @start.z
  }

// Returns the specks from the farthest to the nearest. Some waters are thicker than others.
pub fn scatter(seed: Int) -> List<Speck> {
  var rng = random.new(seed)
  count = rng.between(2200, 4000)
  List.filled_by(count, _ => random_speck(edit rng)).sorted_by(speck => -speck.start.z)
}

fn random_speck(edit rng: Rng) -> Speck {
  remoteness = rng.float().pow(0.8)
  distance = nearest * (farthest / nearest).pow(remoteness)
  start = out_of_lane(Point {
    x: (2.0 * rng.float() - 1.0) * (distance * spread_across + margin),
    y: (2.0 * rng.float() - 1.0) * distance * spread_down,
    z: distance,
  })

  // In the distance, only the larger flakes catch enough light to show.
  radius = (distance / nearest).pow(0.62) * (0.09 + 0.17 * rng.float().powi(2))
  Speck {
    start,
    radius: radius * start.z / distance,  // One that was moved back looks no smaller for it.
    brightness: (0.35 + 0.65 * rng.float()) * (1.0 - 0.5 * remoteness),
    sinking_speed: 0.5 + 1.1 * rng.float(),
    phase: tau * rng.float(),
  }
}

// Moves a point that's in the lane back along the line of sight, so that no gap shows in the snow.
fn out_of_lane(point: Point) -> Point {
  is_in_lane = lane_start < point.z <= lane_end and not (point.x.abs() >= lane_spread * point.z)
  if not is_in_lane { return point }
  z = point.z + lane_end
  Point { x: point.x * z / point.z, y: point.y * z / point.z, z }
}

// A speck that sinks out of sight comes back in at the top.
pub fn Speck.position(self, seconds: F64) -> Point {
  claim identical(result.z, @start.z)

  bottom = @start.z * spread_down
  Point {
    x: @start.x + 0.4 * (0.5 * seconds + @phase).sin(),
    y: (@start.y + bottom + @sinking_speed * seconds).floor_mod(2.0 * bottom) - bottom,
    z: @start.z,
  }
}
