// The opening scene: three animals of very different sizes, which look alike until the camera
// moves.
import ../rules/animal { Animal }
import ../rules/camera { Camera, Point }
import ./anatomy { Looks }
import ./frame { Frame }
import ./scene { Resident, Scene }
import ./snow

const large = Animal { span: 540, looks: 9 }
const middling = Animal { span: 180, looks: 8 }
const small = Animal { span: 60, looks: 22 }

pub fn in_a_row() -> Scene {
  scene_of([placed(large, 1.25, 0.0), placed(middling, 0.0, 0.0), placed(small, -1.25, 0.0)])
}

// This suits a window that's taller than it's wide.
pub fn in_a_huddle() -> Scene {
  scene_of([placed(large, 0.55, 0.5), placed(middling, -0.55, 0.5), placed(small, 0.0, -0.75)])
}

pub fn fits_a_row(frame: Frame) -> Bool { frame.width > 1.25 * frame.height }

pub fn camera_at(frame: Frame, x: F64) -> Camera {
  (across, down) = if fits_a_row(frame) { (4.2, 1.6) } else { (2.4, 2.9) }
  frame.camera_showing(min(frame.width / across, frame.height / down), x)
}

fn scene_of(residents: List<Resident>) -> Scene { Scene { residents, specks: snow.scatter(0) } }

// `across` and `down` are in the animal's own spans.
fn placed(animal: Animal, across: F64, down: F64) -> Resident {
  span = F64(animal.span)
  position = Point { ..animal.position(), x: across * span, y: (down - 0.12) * span }
  Resident { animal, position, looks: Looks(animal.looks) }
}
