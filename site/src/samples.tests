// Saved dives, logs and bookmarks for page tests. They're spelled out here, and not encoded by the
// game, so that a change to what it can read shows.

// The same nine animals in each dive: near, middle and far on the short rail, then on the medium
// one and on the long one.
pub const spans = [100, 200, 400, 50, 150, 500, 80, 250, 300]

// It has an answer for each guess.
pub fn saved_dive(guesses: [Int], sways: [Int], sizes: [Int] = spans) -> Text {
  rails = ["short", "medium", "long"]
  sightings = List.filled_by(
    9,
    i => "\{\"animal\":\{\"span\":{sizes[i]},\"looks\":{i}},\"rail\":\"{rails[i / 3]}\"}",
  )
  answers = List.filled_by(guesses.size, i => "\{\"guess\":{guesses[i]},\"sway\":{sways[i]}}")
  "\{\"sightings\":[{sightings.join(",")}],\"answers\":[{answers.join(",")}]}"
}

pub fn log_of(dives: [Text]) -> Text { "\{\"dives\":[{dives.join(",")}]}" }

// An unfinished dive, with the sway of a look that has begun, and the notch of its guess.
pub fn bookmark_of(dive: Str, sway: Int? = none, notch: Int? = none) -> Text {
  var fields = "\"dive\":{dive}"
  if sway is some(covered) { fields += ",\"sway\":{covered}" }
  if notch is some(set) { fields += ",\"notch\":{set}" }
  "\{{fields}}"
}

// A dive of these animals, in which the first few have been guessed exactly, with 10 cm of sway.
pub fn dive_after(answers: Int, sizes: [Int] = spans) -> Text {
  saved_dive(sizes[..answers], List.filled(9, 10), sizes: sizes)
}

// This many of its calls are good, which tells it from the others in the log's list.
pub fn dive_with(good: Int, answers: Int) -> Text {
  sizes = List.filled_by(9, i => if i == 0 { 60 + good } else { spans[i] })
  guesses = List.filled_by(answers, i => if i < good { sizes[i] } else { 900 })
  saved_dive(guesses, List.filled(9, 10), sizes: sizes)
}

// The misses are +10, −50, +125; 0, +20, −40; +5, −20, +10.
pub fn mixed_dive() -> Text {
  saved_dive([110, 100, 900, 50, 180, 300, 84, 200, 330], [10, 9, 10, 24, 30, 26, 80, 60, 75])
}

// Only the near animal is right on each rail.
pub fn poor_dive() -> Text {
  saved_dive([100, 30, 30, 50, 30, 30, 80, 30, 30], [8, 8, 8, 30, 30, 30, 80, 80, 80])
}

// Dives of a 1 m, a 2 m and a 4 m animal on each rail, with three guesses at each distance in each.
pub fn dives_guessing(near: [Int], middle: [Int], far: [Int]) -> List<Text> {
  sizes = [100, 200, 400, 100, 200, 400, 100, 200, 400]
  List.filled_by(near.size / 3, dive => {
    guesses = [0, 1, 2].map(rail => 3 * dive + rail).flat_map(i => [near[i], middle[i], far[i]])
    saved_dive(guesses, [10, 10, 10, 30, 30, 30, 80, 80, 80], sizes: sizes)
  })
}

// Three dives, in which near animals are mostly called too big, and far ones too small.
pub fn leaning_dives(first_guess: Int = 120) -> List<Text> {
  near = [first_guess, 120, 130, 140, 150, 160, 200, 100, 80]
  dives_guessing(near, List.filled(9, 200), List.filled(9, 300))
}
