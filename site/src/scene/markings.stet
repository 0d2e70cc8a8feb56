// Where the rulers, the labels and the inset go, in pixels from the middle of the canvas.
import ../rules/animal { Animal }
import ../rules/camera { Camera }
import ../rules/lasers
import ./anatomy { reach_above, utmost_reach_below }
import ./frame { Frame }

// How far the middle of the dots' label is above the dots.
pub const dots_label_rise = 19.0

// How far the middles of the guess's bar and its label are above the ruler's.
pub const guess_bar_rise = 20.0
pub const guess_label_rise = 36.0

// What those take up around the ruler's middle. Each side ends in half of a label, with its edge.
const rulers_above = guess_label_rise + 10.0
const rulers_below = 11.0

// The ruler's middle keeps this far from the middle of the dots' label, and from the bottom edge.
const ruler_clearance = 14.0

// The ruler is this share of a span above the animal's middle, and then this many pixels more.
const ruler_rise = 0.41
const ruler_gap = 10.0

// Dots that are closer than this look like one.
const least_clear_gap = 8.0

// The inset fits beside the animal in the smallest window.
const inset_width = 72.0
const inset_height = 60.0
const margin = 4.0

pub data Area { left: F64, top: F64, right: F64, bottom: F64 }

fn Area.is_clear_of(self, other: Area) -> Bool {
  @right <= other.left or other.right <= @left or @bottom <= other.top or other.bottom <= @top
}

fn Area.is_inside(self, frame: Frame) -> Bool {
  -frame.width / 2.0 <= @left
    and @right <= frame.width / 2.0
    and -frame.height / 2.0 <= @top
    and @bottom <= frame.height / 2.0
}

// The rulers go above the animal, unless a short canvas would press them down onto the dots' label.
pub fn ruler_y(frame: Frame, camera: Camera, animal: Animal) -> F64 {
  (spot, width) = (camera.project(animal.position()), animal.width_seen_by(camera))
  above = max(spot.y - ruler_rise * width - ruler_gap, rulers_above - frame.height / 2.0)
  has_room = above <= spot.y + lasers.mantle_y * width - (dots_label_rise + ruler_clearance)
  if has_room { above } else { frame.height / 2.0 - ruler_clearance }
}

// This has both rulers and their labels. A guess's bar can cross the whole canvas.
fn rulers_area(frame: Frame, camera: Camera, animal: Animal) -> Area {
  y = ruler_y(frame, camera, animal)
  Area {
    left: -frame.width / 2.0,
    top: y - rulers_above,
    right: frame.width / 2.0,
    bottom: y + rulers_below,
  }
}

// This has the fins, and the arms wherever they ripple.
fn animal_area(camera: Camera, animal: Animal) -> Area {
  (spot, width) = (camera.project(animal.position()), animal.width_seen_by(camera))
  Area {
    left: spot.x - width / 2.0,
    top: spot.y - reach_above * width,
    right: spot.x + width / 2.0,
    bottom: spot.y + utmost_reach_below * width,
  }
}

// Returns none if the dots need no inset, or there's no room for one.
pub fn inset_area(frame: Frame, camera: Camera, animal: Animal) -> Area? {
  spec beams = lasers.beams_at(animal)
  claim if result is some(inset) {
    camera.project(beams.1.dot).x - camera.project(beams.0.dot).x < 8.0
      and inset.is_inside(frame)
      and inset.is_clear_of(animal_area(camera, animal))
      and inset.is_clear_of(rulers_area(frame, camera, animal))
  }

  (left_beam, right_beam) = lasers.beams_at(animal)
  (left_dot, right_dot) = (camera.project(left_beam.dot), camera.project(right_beam.dot))
  if not (right_dot.x - left_dot.x < least_clear_gap) { return none }

  // It's best beside the dots, on the side that the diver leaves free. Failing that, it takes a
  // corner.
  (body, rulers) = (animal_area(camera, animal), rulers_area(frame, camera, animal))
  (left, right) = (margin - frame.width / 2.0, frame.width / 2.0 - margin - inset_width)
  (top, bottom) = (margin - frame.height / 2.0, frame.height / 2.0 - margin - inset_height)
  beside = (body.right + margin, right_dot.y - inset_height / 2.0)
  for (x, y) in [beside, (right, bottom), (left, bottom), (right, top), (left, top)] {
    inset = Area { left: x, top: y, right: x + inset_width, bottom: y + inset_height }
    if inset.is_inside(frame) and inset.is_clear_of(body) and inset.is_clear_of(rulers) {
      return inset
    }
  }

  none
}
