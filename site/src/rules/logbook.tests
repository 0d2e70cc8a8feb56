import ./call { Guess }
import ./dive { Answer }

fn dive_of(answers: Int, guess: Guess) -> Dive {
  var dive = Dive(guess)
  for _ in 0..answers { dive.answer(Answer { guess, sway: 10 }) }
  dive
}

test "a dive that wasn't finished isn't logged" {
  var logbook = Logbook()
  logbook.add(dive_of(8, 100))
  expect logbook.dives.is_empty() and logbook.recent_calls().is_empty()
}

test "the recent calls are those of the last five dives" {
  var logbook = Logbook()
  for guess in 101..=107 { logbook.add(dive_of(9, guess)) }
  guesses = logbook.recent_calls().map(call => call.guess)
  expect guesses.size == 45 and guesses.min() == 103 and guesses.max() == 107
}

test "a log reads back as it was saved, unless one of its dives has been unbalanced" {
  var logbook = Logbook()
  logbook.add(dive_of(9, 100))
  saved = json.encode(logbook)
  expect json.try_decode<Logbook>(saved) == logbook
  expect json.try_decode<Logbook>(saved.replace("short", "long")) is none
}
