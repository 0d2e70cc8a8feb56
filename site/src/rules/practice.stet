// Practice: one animal after another, swayed and sized together, with no clock and no end. It's
// told nothing of the log or of any dive.
import ./animal { Animal, Range }
import ./call { Call }
import ./carriage { Carriage }
import ./deck { Deck }
import ./dive { Rail, Sighting }
import ./findings { Tally }
import ./ghost { Ghost }
import ./look { Look }
import ./measuring { Measuring }
import ./sizing { Notch, first_notch, size_at }

// In `trying`, the player sways and sizes together, and the look's clock never runs.
pub type Round = trying(Look, Notch) | measuring(Measuring)

pub fn Round.animal(self) -> Animal {
  match self {
    :trying(look, _) => look.animal
    :measuring(measuring) => measuring.call.animal
  }
}

pub fn Round.carriage(self) -> Carriage {
  match self {
    :trying(look, _) => look.carriage
    :measuring(measuring) => measuring.carriage
  }
}

fn fresh_round(animal: Animal, rail: Rail) -> Round {
  :trying(Look(Sighting { animal, rail }), first_notch)
}

// Neither the camera nor the slider starts from anything that the animal's size could set.
spec fn Round.is_fresh(self) -> Bool {
  self is :trying(look, notch)
    and look.carriage.x == 0.0
    and look.leftmost == 0.0
    and look.rightmost == 0.0
    and size_at(notch) == 170
}

// `earlier` is the tally of the rounds before this one.
pub type Practice {
  pub readonly deck: Deck,
  pub readonly round: Round,
  pub is_ghost_on: Bool = true,
  earlier: Tally = Tally { good: 0, total: 0 },
}
  claim if @deck.range is some(chosen) { @round.animal().range() == chosen }

pub fn Practice.new(range: Range?, seed: Int) -> Practice {
  claim result.deck.range == range and result.rail().length == 80 and result.is_ghost_on
  claim result.round.is_fresh() and result.tally() == Tally { good: 0, total: 0 }

  var deck = Deck(range, seed)
  round = fresh_round(deck.deal(), :long)
  Practice { deck, round }
}

pub fn Practice.rail(self) -> Rail { @round.carriage().rail }

// The call, once the lasers have landed.
pub fn Practice.measured(self) -> Call? {
  if @round is :measuring(measuring) and measuring.has_landed() { measuring.call } else { none }
}

pub fn Practice.tally(self) -> Tally {
  claim result.total == @earlier.total + if @measured() is none { 0 } else { 1 }
  claim result.good
    == @earlier.good + if @measured() is some(call) and call.is_good() { 1 } else { 0 }

  call = @measured() else return @earlier
  Tally { good: @earlier.good + if call.is_good() { 1 } else { 0 }, total: @earlier.total + 1 }
}

pub fn Practice.ghost(self) -> Ghost? {
  claim (result is not none) == (@is_ghost_on or @measured() is not none)

  match @round {
    :trying(look, notch) => if @is_ghost_on { Ghost(look.animal, size_at(notch)) } else { none }
    :measuring(measuring) => measuring.ghost(is_early: @is_ghost_on)
  }
}

// Brings the next animal, on this rail and at this distance.
pub fn Practice.deal(edit self, rail: Rail, range: Range?) {
  claim @round.is_fresh() and @rail() == rail and @deck.range == range
  claim @tally() == old @tally() and @is_ghost_on == old @is_ghost_on

  @earlier = @tally()
  if range != @deck.range { @deck.choose(range) }
  @round = fresh_round(@deck.deal(), rail)
}

pub fn Practice.set_notch(edit self, notch: Notch) {
  claim @is_same_round(old self) and @measured() == old @measured()

  if edit @round is :trying(_, set) { set = notch }
}

pub fn Practice.push(edit self, distance: F64) {
  claim @is_same_round(old self) and @measured() == old @measured()

  match edit @round {
    :trying(look, _) => look.push(distance)
    :measuring(measuring) => measuring.push(distance)
  }
}

pub fn Practice.fire(edit self) {
  claim @is_same_round(old self) and @measured() == old @measured()
  claim if old @round is :trying(look, notch) {
    @round is :measuring(measuring)
      and measuring.call.guess == size_at(notch)
      and measuring.call.sway == look.sway()
  }

  :trying(look, notch) = @round else return
  call = Call { animal: look.animal, guess: size_at(notch), sway: look.sway() }
  @round = :measuring(Measuring(call, @rail()))
}

pub fn Practice.show_sway(edit self) {
  claim @is_same_round(old self) and @measured() == old @measured()

  if edit @round is :measuring(measuring) { measuring.show_sway() }
}

pub fn Practice.advance(edit self, seconds: F64) {
  // No amount of time ends a round.
  claim @is_same_round(old self) and (@round is :trying(_, _)) == (old @round is :trying(_, _))

  match edit @round {
    :trying(look, _) => look.follow(seconds)
    :measuring(measuring) => measuring.advance(seconds)
  }
}

// The animal, the choices and the earlier rounds are as they were, and so is a call that was made.
spec fn Practice.is_same_round(self, before: Practice) -> Bool {
  @round.animal() == before.round.animal()
    and @rail() == before.rail()
    and identical(@deck, before.deck)
    and @earlier == before.earlier
    and if before.round is :measuring(earlier) {
      @round is :measuring(measuring) and measuring.call == earlier.call
    }
}
