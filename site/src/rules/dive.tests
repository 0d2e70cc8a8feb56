test "a dive has three animals at each distance, one on each rail" (seed: Int) {
  dive = Dive(seed)
  for (nearest, farthest) in [(150, 349), (350, 799), (800, 1800)] {
    there = dive.sightings.filter(it => nearest <= it.animal.distance() <= farthest)
    expect there.map(it => it.rail.length).sorted() == [10, 30, 80]
  }
}

test "a sighting's place in the dive and its rail don't give its range away" {
  dives = List.filled_by(900, seed => Dive(seed))
  for place in 0..sightings_per_dive {
    for range in Range.all {
      for rail in Rail.all {
        times = dives.count(dive => {
          sighting = dive.sightings[place]
          sighting.animal.range() == range and sighting.rail == rail
        })

        expect 65 <= times <= 135
      }
    }
  }
}

test "sizes cover the whole of each range" {
  spans = List
    .filled_by(300, seed => Dive(seed))
    .flat_map(dive => { dive.sightings.map(it => it.animal.span) })
  for low in 50..600 by 10 { expect spans.any(span => low <= span < low + 10) }
}

test "each answer goes with its own animal, and a tenth is ignored" {
  var dive = Dive(7)
  for i in 0..10 {
    expect dive.next_sighting() == dive.sightings.get(i)
    dive.answer(Answer { guess: 100 + i, sway: i })
  }

  expect dive.is_finished() and dive.calls().size == 9
  expect dive.calls()[4] == Call { animal: dive.sightings[4].animal, guess: 104, sway: 4 }
}
