// Two parallel lasers, which is how real submarines measure what they film. They're fixed under
// the middle of the rail, so the dots stay put while the camera slides. Lengths are in centimeters.
import ./animal { Animal }
import ./camera { Point }

pub const dot_gap = 10

// The mantle is the round part of the body, and these are shares of the span. It swells as the
// animal breathes, but is never smaller than this.
pub const mantle_y = -0.2
pub const mantle_half_width = 0.145
pub const mantle_half_height = 0.165

pub data Beam { from: Point, dot: Point }

pub fn beams_at(animal: Animal) -> (Beam, Beam) {
  claim result.1.dot.x - result.0.dot.x == 10.0 and result.1.dot.y == result.0.dot.y
  claim result.0.from.x == result.0.dot.x and result.1.from.x == result.1.dot.x
  claim is_on_mantle(result.0.dot, animal) and is_on_mantle(result.1.dot, animal)

  half_gap = F64(dot_gap) / 2.0
  (beam_at(animal, -half_gap), beam_at(animal, half_gap))
}

fn beam_at(animal: Animal, x: F64) -> Beam {
  Beam {
    from: Point { x, y: 14.0, z: 20.0 },
    dot: Point { x, y: F64(animal.span) * mantle_y, z: animal.position().z },
  }
}

// This asks for a centimeter to spare, along the line through the mantle's widest part.
spec fn is_on_mantle(dot: Point, animal: Animal) -> Bool {
  dot.z == F64(animal.distance())
    and dot.y == F64(animal.span) * mantle_y
    and dot.x.abs() + 1.0 <= F64(animal.span) * mantle_half_width
}
