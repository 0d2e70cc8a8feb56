import json { Sample }
import ./call { Guess }
import ./dive { Answer }

fn dive_of(answers: Int, guess: Guess) -> Dive {
  var dive = Dive(guess)
  for _ in 0..answers { dive.answer(Answer { guess, sway: 10 }) }
  dive
}

test "a dive that wasn't finished isn't logged" {
  var logbook = Logbook()
  logbook.add(dive_of(8, 100))
  expect logbook.dives.is_empty() and logbook.recent_calls().is_empty()
}

test "the recent calls are those of the last five dives" {
  var logbook = Logbook()
  for guess in 101..=107 { logbook.add(dive_of(9, guess)) }
  guesses = logbook.recent_calls().map(call => call.guess)
  expect guesses.size == 45 and guesses.min() == 103 and guesses.max() == 107
}

test "a log reads back as it was saved, unless one of its dives has been unbalanced" {
  var logbook = Logbook()
  logbook.add(dive_of(9, 100))
  saved = to_text(logbook)
  expect from_text(saved) == logbook
  expect from_text(saved.replace("short", "long"))?.dives == []

  // `stet check` watches over Logbook's own layout, so that has to be the one that's written.
  expect saved == json.encode(logbook)
}

// What might be found in a saved log's list.
type Saved =
  | whole(Guess)
  | unfinished(answers: u8)
  | unbalanced
  | out_of_range
  | with_a_repeated_name
  | nested_deep
  | anything(Sample)

fn text_of(saved: Saved) -> Text {
  sound = json.encode(dive_of(9, 100))
  match saved {
    :whole(guess) => json.encode(dive_of(9, guess))
    :unfinished(answers) => json.encode(dive_of(answers % 9, 100))
    :unbalanced => sound.replace("short", "long")
    :out_of_range => sound.replace(`"sway":10`, `"sway":1e999`)
    :with_a_repeated_name => sound.replace(`"sway":10`, `"sway":10,"sway":10`)
    :nested_deep => "[".repeat(500) + "]".repeat(500)
    :anything(sample) => sample.tree().json()
  }
}

test "whatever else is in a log, its whole dives are read, and a save loses nothing" (
  list: List<Saved>,
) {
  texts = list.map(text_of).join(",")
  whole = list.filter_map(it => if it is :whole(guess) { some(dive_of(9, guess)) } else { none })
  found = from_text("\{\"dives\":[{texts}]}")
  expect found?.dives == whole and found?.unreadable.size == list.size - whole.size

  // No guess is this seed, so the dive is a new one.
  var logbook = found else return, latest = Dive(0)
  for _ in 0..9 { latest.answer(Answer { guess: 100, sway: 10 }) }
  logbook.add(latest)
  saved = to_text(logbook)
  expect saved.contains(texts) and from_text(saved)?.dives == whole + [latest]
}

// It skips at these places, and then answers all nine.
fn skipping(seed: Int, places: [Int], skip_seed: Int) -> Dive {
  var dive = Dive(seed)
  for place in 0..9 {
    for it in places {
      if it == place { dive.skip(skip_seed) }
    }

    dive.answer(Answer { guess: 100, sway: 10 })
  }

  dive
}

test "two copies of a dive are logged once, whatever each has skipped" {
  ways: List<List<Int>> = [[], [0], [8], [3, 3], [2, 6]]
  (first, second) = (skipping(1, ways[each(0..5)], 50), skipping(1, ways[each(0..5)], 60))
  var logbook = Logbook()
  logbook.add(first)
  logbook = from_text(to_text(logbook)) else panic("a sound log is read")
  logbook.add(second)
  expect logbook.dives == [first]

  another = skipping(2, [2, 6], 50)
  logbook.add(another)
  expect logbook.dives == [first, another]
}
