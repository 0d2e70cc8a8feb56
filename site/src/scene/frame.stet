import ../rules/animal { spans_away }
import ../rules/camera { Camera }
import ./snow

// A canvas's size, in CSS pixels.
pub data Frame { width: F64, height: F64 }

// The lens depends only on the frame. It leaves an animal room to shift, and never shows the edge
// of the snow.
pub fn Frame.camera_at(self, x: F64) -> Camera {
  animal_width = min(0.48 * @width, 0.62 * @height)
  widest_lens = max(@width / snow.spread_across, @height / snow.spread_down) / 2.0
  Camera { x, focal_length: max(animal_width * F64(spans_away), widest_lens) }
}
