import ../rules/animal { Animal, spans_away }
import ../rules/camera { Camera }
import ../rules/dive { Rail }
import ./snow

// A canvas's size, in CSS pixels.
pub data Frame { width: F64, height: F64 }

// The camera for a sighting. Its lens depends only on the frame, and leaves the animal room to
// shift.
pub fn Frame.camera_at(self, x: F64) -> Camera {
  @camera_showing(min(0.48 * @width, 0.62 * @height), x)
}

// A camera that shows an animal this many pixels wide, or wider if the snow's edge would be in
// view.
pub fn Frame.camera_showing(self, animal_width: F64, x: F64) -> Camera {
  widest_lens = max(@width / snow.spread_across, @height / snow.spread_down) / 2.0
  Camera { x, focal_length: max(animal_width * F64(spans_away), widest_lens) }
}

spec fn Frame.is_usable(self) -> Bool { 50.0 <= @width <= 16_000.0 and 50.0 <= @height <= 16_000.0 }

// The page's camera is one that the proofs in camera.stet and animal.stet cover. It's where the
// carriage is, and doesn't zoom as it slides.
pub proof fn the_camera_only_slides(frame: Frame, x: F64) {
  require frame.is_usable()

  claim identical(frame.camera_at(x), Camera { ..frame.camera_at(0.0), x })
  claim 10.0 <= frame.camera_at(x).focal_length <= 100_000.0
}

// No rail is so long that the player could slide an animal out of sight.
pub proof fn the_animal_stays_in_view(frame: Frame, animal: Animal, rail: Rail, x: F64) {
  require frame.is_usable(), frame.height <= 2.0 * frame.width, x.abs() <= rail.reach()

  claim frame.camera_at(x).project(animal.position()).x.abs() <= frame.width / 2.0
}
