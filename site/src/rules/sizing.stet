// The guess that the player is setting, once a look is over.
import ./animal { Animal }
import ./call { Guess, Sway }

// The sizes on the slider are round numbers, each a few percent more than the last.
const sizes: List<Int> = List.filled_by(35, i => 30 + 2 * i)
  + List.filled_by(20, i => 100 + 5 * i)
  + List.filled_by(20, i => 200 + 10 * i)
  + List.filled_by(26, i => 400 + 20 * i)

pub const last_notch = 100
pub type Notch = Int where 0 <= it <= last_notch

// This is 1.7 m, whatever the animal.
pub const first_notch = 49

pub fn size_at(notch: Notch) -> Guess {
  Guess.of(sizes[notch]) else panic("the slider's sizes are guesses")
}

// `place` is between notches while a slow drag is on its way to the next.
pub type Sizing {
  pub readonly animal: Animal,
  pub readonly sway: Sway,
  place: F64 = F64(first_notch),
}

pub fn Sizing.new(animal: Animal, sway: Sway) -> Sizing {
  claim result.animal == animal and result.sway == sway

  // Where the slider starts is no hint.
  claim result.guess() == 170

  Sizing { animal, sway }
}

pub fn Sizing.notch(self) -> Notch { @place.round().to_int_clamped(0, last_notch) }

pub fn Sizing.guess(self) -> Guess { size_at(@notch()) }

pub fn Sizing.set_notch(edit self, notch: Int) {
  claim @animal == old @animal and @sway == old @sway

  @place = F64(notch.clamp(0, last_notch))
}

pub fn Sizing.nudge(edit self, notches: F64) {
  claim @animal == old @animal and @sway == old @sway

  @place = (@place + notches).clamp(0.0, F64(last_notch))
}
