import ./animal { Span }
import ./camera { Camera }

test "on screen, the gap between the dots measures the animal" (span: Span, slide: i8) {
  animal = Animal { span }
  camera = Camera { x: F64(slide), focal_length: 1000.0 }
  (left, right) = beams_at(animal)
  gap = camera.project(right.dot).x - camera.project(left.dot).x
  expect (animal.width_seen_by(camera) / gap * 10.0).is_near(F64(span), 1e-6)
}
