// The player's call on one animal, and how good it was. Lengths are in centimeters.
import ./animal { Animal, Span }

// This goes past the real sizes at both ends, so that its ends aren't answers.
pub type Guess = Int where 30 <= it <= 900

// The distance between the camera's leftmost and rightmost positions during a look.
pub type Sway = Int where 0 <= it <= 80

pub data Call { animal: Animal, guess: Guess, sway: Sway }

pub const good_percent = 25

pub table Grade | label: Str {
  spot_on       | "Spot on"
  good          | "Good call"
  off           | "Not quite"
  fooled        | "It fooled you"
}

// How far off the guess was, to the nearest percent of the real size.
pub fn Call.miss(self) -> Int {
  claim result >= 0
  claim 2 * (result * @animal.span - 100 * (@guess - @animal.span).abs()).abs() <= @animal.span

  (200 * (@guess - @animal.span).abs() + @animal.span) / (2 * @animal.span)
}

pub fn Call.is_too_big(self) -> Bool { @guess > @animal.span }

// This goes by the rounded miss, so that it agrees with the figure that the player reads.
pub fn Call.is_good(self) -> Bool {
  claim result == (200 * (@guess - @animal.span).abs() < 51 * @animal.span)  // Under 25.5%.
  claim if 4 * (@guess - @animal.span).abs() <= @animal.span { result }
  claim if result { 100 * (@guess - @animal.span).abs() < 26 * @animal.span }

  @miss() <= good_percent
}

pub fn Call.grade(self) -> Grade {
  claim (result is :spot_on | :good) == @is_good()

  if @miss() <= 10 {
    :spot_on
  } else if @is_good() {
    :good
  } else if @miss() <= 50 {
    :off
  } else {
    :fooled
  }
}

// How far a sway shifts an animal of this size, to the nearest percent of its own width, halves up.
pub fn shift_percent(sway: Sway, size: Guess) -> Int {
  claim (2 * result - 1) * size <= 200 * sway < (2 * result + 1) * size

  (200 * sway + size) / (2 * size)
}
