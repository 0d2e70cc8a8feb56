// A guess, shown in the water as the animal would be if the guess were right.
import ./animal { Animal, spans_away }
import ./call { Guess }
import ./camera { Camera, Point }

// It has the real animal's looks, and isn't told its size. A guess can be smaller or larger than
// any Animal.
pub data Ghost { span: Guess, looks: u32 }

pub fn Ghost.new(animal: Animal, guess: Guess) -> Ghost {
  Ghost { span: guess, looks: animal.looks }
}

pub fn Ghost.position(self) -> Point { Point { z: F64(@span * spans_away) } }

// How many pixels it covers from tip to tip.
pub fn Ghost.width_seen_by(self, camera: Camera) -> F64 {
  F64(@span) * camera.project(@position()).scale
}

// Wherever the camera is, a ghost is just where a real animal of its size would be, and as wide.
pub proof fn shifts_as_an_animal_would(ghost: Ghost, animal: Animal, camera: Camera) {
  require ghost.span == animal.span

  claim identical(camera.project(ghost.position()), camera.project(animal.position()))
  claim identical(ghost.width_seen_by(camera), animal.width_seen_by(camera))
}

// Every ghost is as wide as every animal, and a slide shifts it by the slide over its size, in its
// own widths. So it fits the animal while the camera is in the middle.
pub proof fn shifts_by_its_size(ghost: Ghost, camera: Camera) {
  require camera.x.abs() <= 100.0, 10.0 <= camera.focal_length <= 100_000.0

  spec (spot, width) = (camera.project(ghost.position()), camera.focal_length / 3.0)
  claim (ghost.width_seen_by(camera) - width).abs() <= 1e-6
  claim (spot.x + width * camera.x / F64(ghost.span)).abs() <= 1e-5
  claim spot.y.abs() <= 1e-6
}
