import ./dive { Rail }

fn look_on(rail: Rail) -> Look { Look(Sighting { animal: Animal { span: 200 }, rail }) }

fn Look.slide(edit self, distance: F64) {
  @push(distance)
  @advance(1.0)
}

test "the clock waits for the first push, and then runs for six seconds" {
  var look = look_on(:long)
  look.push(0.0)
  look.advance(60.0)
  expect look.seconds_left == 6.0
  look.push(1.0)
  look.advance(5.5)
  expect not look.is_over()
  look.advance(0.75)
  expect look.is_over() and look.seconds_left == 0.0
}

test "the sway is the widest stretch covered, however often" {
  var look = look_on(:long)
  for distance in [12.0, -19.0, 19.0, -15.0] { look.slide(distance) }
  expect look.sway() == 19
}

test "a sway from stop to stop is the rail's length" (rail: Rail) {
  var look = look_on(rail)
  for distance in [500.0, -500.0] { look.slide(distance) }
  expect look.sway() == rail.length
}

test "a push that the camera had no time to follow doesn't count" {
  var look = look_on(:long)
  look.push(3.0)
  look.advance(6.0)
  look.slide(30.0)
  expect look.sway() == 3
}
