test "it glides to where it's pushed, at any frame rate" {
  var smooth = Carriage(:long), choppy = Carriage(:long)
  smooth.push(20.0)
  choppy.push(20.0)
  for _ in 0..12 { smooth.glide(1.0 / 120.0) }
  choppy.glide(0.1)
  expect 10.0 < smooth.x < 15.0 and smooth.x.is_near(choppy.x, 1e-9)
  smooth.glide(2.0)
  expect smooth.x.is_near(20.0, 1e-6)
}

test "it halts at a stop, and leaves it at the first push back" {
  var carriage = Carriage(:short)
  carriage.push(500.0)
  carriage.glide(2.0)
  expect carriage.x.is_near(5.0, 1e-6)
  carriage.push(-2.0)
  carriage.glide(2.0)
  expect carriage.x.is_near(3.0, 1e-6)
}

test "a sweep goes once to each side, by half the sway, and ends in the middle" (sway: Sway) {
  // The page's longest frame is a quarter of a second.
  (frames_a_second, from) = (each(4, 7, 60), each(0.0, -40.0, 40.0))
  var carriage = Carriage(:long)
  carriage.push(from)
  carriage.glide(10.0)
  carriage.begin_sweep(sway)
  var places = List<F64>()
  for _ in 0..6 * frames_a_second {
    carriage.glide(1.0 / F64(frames_a_second))
    places.push(carriage.x)
  }

  reach = F64(sway) / 2.0
  rest = places[(places.find(reach) else panic("it missed the right side"))..]
  turn = rest.find(-reach) else panic("it missed the left side")
  for i in 1..rest.size {
    expect if i <= turn { rest[i] <= rest[i - 1] } else { rest[i - 1] <= rest[i] <= 0.0 }
  }

  expect rest.min() == -reach and carriage.x == 0.0
}

test "a sweep sets off from where the carriage is, and a push takes over from where it's got to" {
  var carriage = Carriage(:long)
  carriage.push(-30.0)
  carriage.glide(10.0)
  carriage.begin_sweep(30)
  carriage.glide(0.01)
  expect carriage.x.is_near(-30.0, 0.1)
  carriage.glide(1.0)
  carriage.push(-4.0)
  carriage.glide(10.0)
  expect carriage.x.is_near(11.0, 1e-6)
}
