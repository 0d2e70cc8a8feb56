// A dive is nine sightings: an animal at each range, on each length of rail, in a random order.
// Since every rail meets every range, a rail can't seem better just for having had easier animals.
import json { Json }
import random { Rng }
import ./animal { Animal, Range, Span }
import ./call { Call, Guess, Sway }

pub const sightings_per_dive = 9
pub const skips_per_dive = 2

// How far apart the camera's stops are set, in centimeters.
pub table Rail | label: Str | length: Sway {
  short        | "Short"    | 10
  medium       | "Medium"   | 30
  long         | "Long"     | 80
}

// How far the camera can go to either side of the middle.
pub fn Rail.reach(self) -> F64 { F64(@length) / 2.0 }

pub data Sighting is Json { animal: Animal, rail: Rail }
pub data Answer is Json { guess: Guess, sway: Sway }

pub type SkipCount = Int where 1 <= it <= skips_per_dive

// `first_drawn` is what the dive's sightings were before any skip.
pub data Skips is Json { count: SkipCount, first_drawn: List<Sighting> }

// `answers` has one for each sighting so far. A skipped animal is no longer among the `sightings`.
pub type Dive {
  pub readonly sightings: List<Sighting>,
  pub readonly answers: List<Answer>,
  skips: Skips? = none,
}
  claim @sightings.size == sightings_per_dive and @answers.size <= sightings_per_dive
  claim every range in Range.all { @sightings.count(it => it.animal.range() == range) == 3 }
  claim every range in Range.all {
    every rail in Rail.all {
      @sightings.count(it => it.animal.range() == range and it.rail == rail) == 1
    }
  }

pub Dive is Json

pub fn Dive.new(seed: Int) -> Dive {
  claim result.answers.is_empty() and result.skips_used() == 0

  var rng = random.new(seed)
  var sightings =
    on_each_rail(:near, edit rng) + on_each_rail(:middle, edit rng) + on_each_rail(:far, edit rng)
  rng.shuffle(edit sightings)
  Dive { sightings, answers: [] }
}

fn on_each_rail(range: Range, edit rng: Rng) -> List<Sighting> {
  claim result.size == 3
  claim every other: Range {
    result.count(it => it.animal.range() == other) == if other == range { 3 } else { 0 }
  }

  claim every other: Range {
    every rail: Rail {
      result.count(it => it.animal.range() == other and it.rail == rail)
        == if other == range { 1 } else { 0 }
    }
  }

  [
    Sighting { animal: random_animal(range, edit rng), rail: :short },
    Sighting { animal: random_animal(range, edit rng), rail: :medium },
    Sighting { animal: random_animal(range, edit rng), rail: :long },
  ]
}

// Sizes are spread evenly by ratio, since that's how they're judged. The looks are a draw of their
// own, so they say nothing about the size.
pub fn random_animal(range: Range, edit rng: Rng) -> Animal {
  claim result.range() == range

  ratio = F64(range.most_span) / F64(range.least_span)
  span = (F64(range.least_span) * ratio.pow(rng.float())).round()
  Animal {
    span: span.to_int_clamped(range.least_span, range.most_span),
    looks: u32.wrap(rng.next()),
  }
}

// The same random numbers give the same looks at every range, and so at sizes that never overlap.
pub proof fn looks_say_nothing_of_range(rng: Rng, one: Range, other: Range) {
  claim looks_drawn(one, rng) == looks_drawn(other, rng)
}

spec fn looks_drawn(range: Range, rng: Rng) -> [u32] {
  var drawing = copy rng
  sightings = on_each_rail(range, edit drawing)
  sightings.map(it => it.animal.looks)
}

pub fn Dive.is_finished(self) -> Bool { @answers.size == sightings_per_dive }

pub fn Dive.next_sighting(self) -> Sighting? {
  claim (result is none) == @is_finished()

  @sightings.get(@answers.size)
}

// Answers the next sighting. Once a dive is finished, this does nothing.
pub fn Dive.answer(edit self, answer: Answer) {
  claim @sightings == old @sightings and @skips == old @skips
  claim @answers == if old @is_finished() { old @answers } else { old @answers + [answer] }

  if not @is_finished() { @answers.push(answer) }
}

pub fn Dive.skips_used(self) -> Int {
  claim 0 <= result <= 2

  @skips?.count else 0
}

pub fn Dive.skips_left(self) -> Int { skips_per_dive - @skips_used() }

// Skips don't change these, so they tell one dive from another.
pub fn Dive.first_drawn(self) -> [Sighting] {
  claim if @skips_used() == 0 { result == @sightings }

  if @skips is some(skips) { skips.first_drawn } else { @sightings }
}

// Puts another animal in the place of the next one. With no skips or no sightings left, this does
// nothing.
pub fn Dive.skip(edit self, seed: Int) {
  spec is_allowed = old @skips_used() < 2 and old @answers.size < 9
  claim if is_allowed { @skips_used() == old @skips_used() + 1 } else { identical(self, old self) }
  claim @first_drawn() == old @first_drawn()

  // No call that's been made is changed, and none is added.
  claim @answers == old @answers and @calls() == old @calls()
  claim every i, sighting in @sightings { sighting.rail == old @sightings[i].rail }

  // The skipped animal goes and the others stay, and one that went earlier doesn't come back.
  claim if is_allowed {
    spec skipped = old @sightings[old @answers.size].animal
    every known in old @sightings + old @first_drawn() {
      @sightings.count(it => it.animal == known.animal)
        == old @sightings.count(it => it.animal == known.animal)
          - if known.animal == skipped { 1 } else { 0 }
    }
  }

  skipped = @next_sighting() else return
  count = SkipCount.of(@skips_used() + 1) else return
  @skips = Skips { count, first_drawn: @first_drawn() }

  // One at the same range keeps the dive balanced.
  var rng = random.new(seed)
  next = @answers.size
  animal = animal_unlike(@sightings + @first_drawn(), skipped.animal.range(), edit rng)
  @sightings[next] = Sighting { ..skipped, animal }

  // If it always came next, the skipped look would tell its range, by a sway that's never logged.
  // So it changes places with any that's still to come on its rail, which may be itself.
  var places = List<Int>()
  for place in next..sightings_per_dive {
    if @sightings[place].rail == skipped.rail { places.push(place) }
  }

  @sightings.swap(next, places[rng.below(places.size)])
}

fn animal_unlike(known: [Sighting], range: Range, edit rng: Rng) -> Animal {
  claim result.range() == range and every it in known { it.animal.looks != result.looks }

  loop {
    animal = random_animal(range, edit rng)
    if known.all(it => it.animal.looks != animal.looks) { return animal }
  }
}

pub fn Dive.calls(self) -> List<Call> {
  claim result.size == @answers.size
  claim every i, call in result {
    call.animal == @sightings[i].animal
      and call.guess == @answers[i].guess
      and call.sway == @answers[i].sway
  }

  List.filled_by(@answers.size, i => Call {
    animal: @sightings[i].animal,
    guess: @answers[i].guess,
    sway: @answers[i].sway,
  })
}
