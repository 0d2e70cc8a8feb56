// The one camera through which everything in the water is seen. It's a pinhole that slides
// sideways along a rail, and it never turns or zooms.

// A place in the water, in centimeters from the middle of the rail. x is to the right, y is down
// and z is straight ahead.
pub data Point { x: F64 = 0.0, y: F64 = 0.0, z: F64 }

// Where a point shows, in pixels from the middle of the window. `scale` is how many pixels a
// centimeter covers at that distance.
pub data Spot { x: F64, y: F64, scale: F64 }

// `x` is how far along the rail it is, in centimeters. `focal_length` is in pixels.
pub data Camera { x: F64 = 0.0, focal_length: F64 }

pub fn Camera.project(self, point: Point) -> Spot {
  scale = @focal_length / point.z
  Spot { x: (point.x - @x) * scale, y: point.y * scale, scale }
}

// The claims about painting use this to say where a thing is put.
pub spec fn Camera.shows_at(self, point: Point, x: F64, y: F64) -> Bool {
  identical(x, @project(point).x) and identical(y, @project(point).y)
}

// These limits are far wider than anything that the page uses.
spec fn is_in_reach(camera: Camera, point: Point) -> Bool {
  camera.x.abs() <= 100.0
    and 10.0 <= camera.focal_length <= 100_000.0
    and point.x.abs() <= 10_000.0
    and point.y.abs() <= 10_000.0
    and 10.0 <= point.z <= 10_000.0
}

// A slide shifts a point the opposite way, by the slide over its distance. It doesn't move it up
// or down, or change its size.
pub proof fn sliding_shifts_by_distance(before: Camera, after: Camera, point: Point) {
  require is_in_reach(before, point), is_in_reach(after, point)
  require before.focal_length == after.focal_length

  spec shift = after.project(point).x - before.project(point).x
  claim (shift + (after.x - before.x) * before.focal_length / point.z).abs() <= 1e-5
  claim after.project(point).y == before.project(point).y
  claim after.project(point).scale == before.project(point).scale
}
