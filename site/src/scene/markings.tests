import ../rules/animal { Span }
import ./anatomy { Looks }

// These cover every window from 320 by 256 up, and wherever the carriage can be.
type Width = Int where 320 <= it <= 4000
type Height = Int where 128 <= it <= 2000
type Slide = Int where -40 <= it <= 40

fn has_inset_as_needed(width: Width, height: Height, span: Span, slide: Slide) -> Bool {
  frame = Frame { width: F64(width), height: F64(height) }
  (camera, animal) = (frame.camera_at(F64(slide)), Animal { span })
  gap = animal.width_seen_by(camera) * 10.0 / F64(span)
  gap.is_near(8.0, 1e-9) or (inset_area(frame, camera, animal) is not none) == (gap < 8.0)
}

test "dots have an inset just when they're under 8 pixels apart" (
  width: Width,
  height: Height,
  span: Span,
  slide: Slide,
) {
  expect has_inset_as_needed(width, height, span, slide)
}

test "the narrowest canvas has room for the inset, whatever its height" {
  for height in 128..=700 {
    for span in 50..=600 by 10 {
      for slide in [-40, 0, 40] { expect has_inset_as_needed(320, height, span, slide) }
    }
  }
}

test "the inset is left out of a canvas that has no room for it" {
  for frame in [Frame { width: 320.0, height: 100.0 }, Frame { width: 150.0, height: 140.0 }] {
    expect inset_area(frame, frame.camera_at(0.0), Animal { span: 600 }) is none
  }
}

test "however the arms ripple, they keep to the animal's area" (seed: u32, tenths: u16) {
  // This camera shows the animal one pixel wide.
  area = animal_area(Camera { focal_length: 3.0 }, Animal { span: 100 })
  joints = Looks(seed).arms.flat_map(arm => arm.joints(F64(tenths) / 10.0))
  expect joints.all(it => area.top <= it.y - it.radius and it.y + it.radius <= area.bottom)
}
