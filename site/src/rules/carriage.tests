test "it glides to where it's pushed, at any frame rate" {
  var smooth = Carriage(:long), choppy = Carriage(:long)
  smooth.push(20.0)
  choppy.push(20.0)
  for _ in 0..12 { smooth.glide(1.0 / 120.0) }
  choppy.glide(0.1)
  expect 10.0 < smooth.x < 15.0 and smooth.x.is_near(choppy.x, 1e-9)
  smooth.glide(2.0)
  expect smooth.x.is_near(20.0, 1e-6)
}

test "it halts at a stop, and leaves it at the first push back" {
  var carriage = Carriage(:short)
  carriage.push(500.0)
  carriage.glide(2.0)
  expect carriage.x.is_near(5.0, 1e-6)
  carriage.push(-2.0)
  carriage.glide(2.0)
  expect carriage.x.is_near(3.0, 1e-6)
}
