// Deals the animals for practice, nine at a time.
import random { Rng }
import ./animal { Animal, Range }
import ./dive { random_animal }

// `range` is the distance that was chosen, or none for any. `dealt` of this nine have gone.
pub type Deck { pub readonly range: Range?, nine: List<Range>, dealt: Int = 0, rng: Rng }
  claim @nine.size == 9 and 0 <= @dealt < 9
  claim if @range is some(chosen) {
    every range in @nine { range == chosen }
  }
  claim if @range is none {
    every range: Range { @nine.count(it => it == range) == 3 }
  }

pub fn Deck.new(range: Range?, seed: Int) -> Deck {
  claim result.range == range and result.dealt == 0

  Deck { range, nine: nine_at(range), rng: random.new(seed) }
}

// Starts a new nine.
pub fn Deck.choose(edit self, range: Range?) {
  claim @range == range and @dealt == 0

  self = Deck { range, nine: nine_at(range), rng: @rng }
}

fn nine_at(range: Range?) -> List<Range> {
  if range is some(chosen) { return List.filled(9, chosen) }
  [:near, :near, :near, :middle, :middle, :middle, :far, :far, :far]
}

pub fn Deck.deal(edit self) -> Animal {
  claim @range == old @range and if @range is some(chosen) { result.range() == chosen }

  // Each of the nine is dealt in turn, and they're shuffled only before the first.
  claim result.range() == @nine[old @dealt] and @dealt == (old @dealt + 1) % 9
  claim if old @dealt > 0 { @nine == old @nine }

  if @dealt == 0 { @rng.shuffle(edit @nine) }
  animal = random_animal(@nine[@dealt], edit @rng)
  @dealt = (@dealt + 1) % 9
  animal
}
