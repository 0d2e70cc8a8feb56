import ../rules/dive { Dive }

test "a dive's animals and a diver fit in the row without touching" (seed: Int) {
  widths = Dive(seed).sightings.map(it => Int(it.animal.span)) + [200]
  lineup = Lineup.fitting(widths, 1000.0, 0.45)
  expect lineup.scale > 0.2

  var last_right = -500.0
  for i, width in widths {
    expect lineup.middles[i] - F64(width) * lineup.scale / 2.0 > last_right
    last_right = lineup.middles[i] + F64(width) * lineup.scale / 2.0
  }

  expect last_right < 500.0
}
