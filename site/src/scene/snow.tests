test "there are plenty of specks at each animal's distance, in front and behind" (seed: Int) {
  distances = scatter(seed).map(speck => speck.start.z)
  expect distances == distances.sorted().reversed()
  for (from, to) in [
    (50.0, 150.0), (150.0, 350.0), (350.0, 800.0), (800.0, 1800.0), (1800.0, 4000.0),
  ] {
    expect distances.count(z => from <= z < to) > 100
  }
}

test "a speck keeps its distance, and wanders less than a centimeter sideways" (seconds: u16) {
  for speck in scatter(1)[..200] {
    position = speck.position(F64(seconds))
    expect position.z == speck.start.z and (position.x - speck.start.x).abs() < 1.0
    expect position.y.abs() <= position.z * spread_down + 1e-9
  }
}

test "every speck sinks, from half a centimeter to 1.6 a second" (seconds: u16) {
  for speck in scatter(1)[..200] {
    (before, after) = (speck.position(F64(seconds)), speck.position(F64(seconds) + 1.0))

    // One that has just come back in at the top has jumped by the snow's whole height.
    sunk = (after.y - before.y).floor_mod(2.0 * speck.start.z * spread_down)
    expect 0.5 <= sunk <= 1.6
  }
}
