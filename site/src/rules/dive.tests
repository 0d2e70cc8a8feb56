test "a dive has three animals at each distance, one on each rail" (seed: Int) {
  dive = Dive(seed)
  for (nearest, farthest) in [(150, 349), (350, 799), (800, 1800)] {
    there = dive.sightings.filter(it => nearest <= it.animal.distance() <= farthest)
    expect there.map(it => it.rail.length).sorted() == [10, 30, 80]
  }
}

test "a sighting's place in the dive and its rail don't give its range away" {
  dives = List.filled_by(900, seed => Dive(seed))
  for place in 0..sightings_per_dive {
    for range in Range.all {
      for rail in Rail.all {
        times = dives.count(dive => {
          sighting = dive.sightings[place]
          sighting.animal.range() == range and sighting.rail == rail
        })

        expect 65 <= times <= 135
      }
    }
  }
}

test "sizes cover the whole of each range" {
  spans = List
    .filled_by(300, seed => Dive(seed))
    .flat_map(dive => { dive.sightings.map(it => it.animal.span) })
  for low in 50..600 by 10 { expect spans.any(span => low <= span < low + 10) }
}

fn sightings_of(dives: Int) -> List<Sighting> {
  List.filled_by(dives, seed => Dive(seed)).flat_map(dive => dive.sightings)
}

// Color, pose and snow all come from the looks. A fair bit is set 500 times in 1,000, give or
// take 16.
test "no size has looks of its own" {
  animals = sightings_of(1000).map(it => it.animal).sorted_by(animal => animal.span)
  expect Set.of(animals.map(animal => animal.looks)).size == 9000
  for alike in animals.chunks(1000) {
    for bit in 0..32 {
      expect 430 <= alike.count(animal => (animal.looks >> bit) & 1 == 1) <= 570
    }
  }
}

// These sizes split each range in half by ratio.
test "a rail doesn't get the smaller or the larger animals of a range" {
  sightings = sightings_of(1000)
  for (range, halfway) in [(Range.near, 76), (:middle, 176), (:far, 400)] {
    for rail in Rail.all {
      there = sightings.filter(it => it.animal.range() == range and it.rail == rail)
      expect 430 <= there.count(it => it.animal.span <= halfway) <= 570
    }
  }
}

test "each answer goes with its own animal, and a tenth is ignored" {
  var dive = Dive(7)
  for i in 0..10 {
    expect dive.next_sighting() == dive.sightings.get(i)
    dive.answer(Answer { guess: 100 + i, sway: i })
  }

  expect dive.is_finished() and dive.calls().size == 9
  expect dive.calls()[4] == Call { animal: dive.sightings[4].animal, guess: 104, sway: 4 }
}

// Small seeds often repeat the dive's own, and so draw an animal that it already has.
test "a dive takes two skips at any sightings, which keep its calls and its balance" (
  seed: u8,
  tries: List<(u8, u8)>,
) {
  var dive = Dive(seed), gone = List<u32>()
  for place in 0..=sightings_per_dive {
    for (_, skip_seed) in tries.filter(it => it.0 % 10 == place) {
      before = copy dive
      dive.skip(skip_seed)
      if gone.size == 2 or place == sightings_per_dive {
        expect dive == before
        continue
      }

      gone.push(before.sightings[place].animal.looks)
      expect dive.calls() == before.calls() and dive.skips_left() == 2 - gone.size
      expect dive.sightings[place].rail == before.sightings[place].rail
    }

    dive.answer(Answer { guess: 100 + place, sway: place })
  }

  expect dive.calls().size == 9 and dive.calls().all(call => not gone.has(call.animal.looks))
  expect Set.of(dive.sightings.map(it => (it.animal.range(), it.rail))).size == 9
  expect dive.skips_used() == gone.size and dive.first_drawn() == Dive(seed).sightings
}

test "a skipped animal doesn't come back, even if the same numbers are drawn again" {
  var dive = Dive(each(0..30)), gone = List<u32>()
  for _ in 0..2 {
    gone.push(dive.sightings[0].animal.looks)
    dive.skip(each(0..30))
  }

  expect dive.sightings.all(it => not gone.has(it.animal.looks))
}

// Each of the six orders comes 200 times in 1,200, give or take 13.
test "a skipped animal's range says nothing of the next one's, or of any later one's" {
  orders = List.filled_by(1200, seed => {
    var dive = Dive(seed)
    dive.skip(seed + 5000)
    rail = dive.sightings[0].rail
    skipped = dive.first_drawn()[0].animal.range()

    // This counts on from the skipped one's range, so that a link with it would show.
    dive.sightings
      .filter(it => it.rail == rail)
      .map(it => (Int(it.animal.range()) - Int(skipped) + 3) % 3)
  })

  expect Set.of(orders).size == 6
  for order in Set.of(orders) { expect 150 <= orders.count(it => it == order) <= 250 }
}

test "a saved dive keeps its skips, can't have a third, and is written as before if it has none" {
  var dive = Dive(7)
  expect not json.encode(dive).contains("skips")
  for seed in 0..2 { dive.skip(seed) }
  saved = json.encode(dive)
  expect json.try_decode<Dive>(saved) == dive
  expect json.try_decode<Dive>(saved.replace(`"count":2`, `"count":3`)) is none
}
