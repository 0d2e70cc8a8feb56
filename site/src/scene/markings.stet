// Where the rulers and the inset go, in pixels from the middle of the canvas.
import ../rules/animal { Animal }
import ../rules/camera { Camera }
import ../rules/lasers
import ./frame { Frame }

// Dots that are closer than this look like one.
const least_clear_gap = 8.0

// The inset fits beside the animal in the smallest window.
const inset_width = 72.0
const inset_height = 60.0
const margin = 4.0

pub data Area { left: F64, top: F64, right: F64, bottom: F64 }

fn Area.is_clear_of(self, other: Area) -> Bool {
  @right <= other.left or other.right <= @left or @bottom <= other.top or other.bottom <= @top
}

fn Area.is_inside(self, frame: Frame) -> Bool {
  -frame.width / 2.0 <= @left
    and @right <= frame.width / 2.0
    and -frame.height / 2.0 <= @top
    and @bottom <= frame.height / 2.0
}

// The rulers go above the animal, unless a short canvas would press them down onto the dots' label.
pub fn ruler_y(frame: Frame, camera: Camera, animal: Animal) -> F64 {
  (spot, width) = (camera.project(animal.position()), animal.width_seen_by(camera))
  above = max(spot.y - 0.41 * width - 10.0, 46.0 - frame.height / 2.0)
  has_room = above <= spot.y + lasers.mantle_y * width - 33.0
  if has_room { above } else { frame.height / 2.0 - 14.0 }
}

// This has both rulers and their labels. A guess's bar can cross the whole canvas.
fn rulers_area(frame: Frame, camera: Camera, animal: Animal) -> Area {
  y = ruler_y(frame, camera, animal)
  Area { left: -frame.width / 2.0, top: y - 46.0, right: frame.width / 2.0, bottom: y + 11.0 }
}

// This has the fins, and the arms wherever they ripple.
fn animal_area(camera: Camera, animal: Animal) -> Area {
  (spot, width) = (camera.project(animal.position()), animal.width_seen_by(camera))
  Area {
    left: spot.x - width / 2.0,
    top: spot.y - 0.4 * width,
    right: spot.x + width / 2.0,
    bottom: spot.y + 0.53 * width,
  }
}

// Returns none if the dots need no inset, or there's no room for one.
pub fn inset_area(frame: Frame, camera: Camera, animal: Animal) -> Area? {
  spec beams = lasers.beams_at(animal)
  claim if result is some(inset) {
    camera.project(beams.1.dot).x - camera.project(beams.0.dot).x < 8.0
      and inset.is_inside(frame)
      and inset.is_clear_of(animal_area(camera, animal))
      and inset.is_clear_of(rulers_area(frame, camera, animal))
  }

  (left_beam, right_beam) = lasers.beams_at(animal)
  (left_dot, right_dot) = (camera.project(left_beam.dot), camera.project(right_beam.dot))
  if not (right_dot.x - left_dot.x < least_clear_gap) { return none }

  // It's best beside the dots, on the side that the diver leaves free. Failing that, it takes a
  // corner.
  (body, rulers) = (animal_area(camera, animal), rulers_area(frame, camera, animal))
  (left, right) = (margin - frame.width / 2.0, frame.width / 2.0 - margin - inset_width)
  (top, bottom) = (margin - frame.height / 2.0, frame.height / 2.0 - margin - inset_height)
  beside = (body.right + margin, right_dot.y - inset_height / 2.0)
  for (x, y) in [beside, (right, bottom), (left, bottom), (right, top), (left, top)] {
    inset = Area { left: x, top: y, right: x + inset_width, bottom: y + inset_height }
    if inset.is_inside(frame) and inset.is_clear_of(body) and inset.is_clear_of(rulers) {
      return inset
    }
  }

  none
}
