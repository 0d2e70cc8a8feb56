test "the smallest and the largest animal look the same size" {
  camera = Camera { focal_length: 900.0 }
  expect Animal { span: 50 }.width_seen_by(camera) == 300.0
  expect Animal { span: 600 }.width_seen_by(camera) == 300.0
}

test "near ends at 3.5 meters, and far begins at 8" {
  expect Animal { span: 116 }.distance() == 348 and Animal { span: 116 }.range() == :near
  expect Animal { span: 117 }.distance() == 351 and Animal { span: 117 }.range() == :middle
  expect Animal { span: 266 }.distance() == 798 and Animal { span: 266 }.range() == :middle
  expect Animal { span: 267 }.distance() == 801 and Animal { span: 267 }.range() == :far
}
