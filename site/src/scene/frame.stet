import ../rules/animal { spans_away }
import ../rules/camera { Camera }
import ./snow

// A canvas's size, in CSS pixels.
pub data Frame { width: F64, height: F64 }

// The camera for a sighting. Its lens depends only on the frame, and leaves the animal room to
// shift.
pub fn Frame.camera_at(self, x: F64) -> Camera {
  @camera_showing(min(0.48 * @width, 0.62 * @height), x)
}

// A camera that shows an animal this many pixels wide, or wider if the snow's edge would be in
// view.
pub fn Frame.camera_showing(self, animal_width: F64, x: F64) -> Camera {
  widest_lens = max(@width / snow.spread_across, @height / snow.spread_down) / 2.0
  Camera { x, focal_length: max(animal_width * F64(spans_away), widest_lens) }
}
