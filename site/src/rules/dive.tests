test "a dive has three animals at each distance, one on each rail" (seed: Int) {
  dive = Dive(seed)
  for (nearest, farthest) in [(150, 349), (350, 799), (800, 1800)] {
    there = dive.sightings.filter(it => nearest <= it.animal.distance() <= farthest)
    expect there.map(it => it.rail.length).sorted() == [10, 30, 80]
  }
}

test "a sighting's place in the dive and its rail don't give its range away" {
  dives = List.filled_by(900, seed => Dive(seed))
  for place in 0..sightings_per_dive {
    for range in Range.all {
      for rail in Rail.all {
        times = dives.count(dive => {
          sighting = dive.sightings[place]
          sighting.animal.range() == range and sighting.rail == rail
        })

        expect 65 <= times <= 135
      }
    }
  }
}

test "sizes cover the whole of each range" {
  spans = List
    .filled_by(300, seed => Dive(seed))
    .flat_map(dive => { dive.sightings.map(it => it.animal.span) })
  for low in 50..600 by 10 { expect spans.any(span => low <= span < low + 10) }
}

fn sightings_of(dives: Int) -> List<Sighting> {
  List.filled_by(dives, seed => Dive(seed)).flat_map(dive => dive.sightings)
}

// Color, pose and snow all come from the looks. A fair bit is set 500 times in 1,000, give or
// take 16.
test "no size has looks of its own" {
  animals = sightings_of(1000).map(it => it.animal).sorted_by(animal => animal.span)
  expect Set.of(animals.map(animal => animal.looks)).size == 9000
  for alike in animals.chunks(1000) {
    for bit in 0..32 {
      expect 430 <= alike.count(animal => (animal.looks >> bit) & 1 == 1) <= 570
    }
  }
}

// These sizes split each range in half by ratio.
test "a rail doesn't get the smaller or the larger animals of a range" {
  sightings = sightings_of(1000)
  for (range, halfway) in [(Range.near, 76), (:middle, 176), (:far, 400)] {
    for rail in Rail.all {
      there = sightings.filter(it => it.animal.range() == range and it.rail == rail)
      expect 430 <= there.count(it => it.animal.span <= halfway) <= 570
    }
  }
}

test "each answer goes with its own animal, and a tenth is ignored" {
  var dive = Dive(7)
  for i in 0..10 {
    expect dive.next_sighting() == dive.sightings.get(i)
    dive.answer(Answer { guess: 100 + i, sway: i })
  }

  expect dive.is_finished() and dive.calls().size == 9
  expect dive.calls()[4] == Call { animal: dive.sightings[4].animal, guess: 104, sway: 4 }
}
