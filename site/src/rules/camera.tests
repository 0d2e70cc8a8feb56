test "a point straight ahead is in the middle of the window" {
  spot = Camera { focal_length: 900.0 }.project(Point { z: 300.0 })
  expect spot == Spot { x: 0.0, y: 0.0, scale: 3.0 }
}

test "sliding right shifts things left, and near things further than distant ones" {
  camera = Camera { x: 20.0, focal_length: 900.0 }
  expect camera.project(Point { y: 10.0, z: 150.0 }) == Spot { x: -120.0, y: 60.0, scale: 6.0 }
  expect camera.project(Point { y: 10.0, z: 1800.0 }) == Spot { x: -10.0, y: 5.0, scale: 0.5 }
}
