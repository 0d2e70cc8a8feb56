// The dives that the player has finished, oldest first.
import json { Json, RawJson }
import ./animal { Range }
import ./call { Call }
import ./dive { Dive }

// Findings come from this many of the latest dives, so that they follow a player who improves.
pub const recent_dives = 5

// Something in the saved list that isn't a whole dive, and its place in that list.
pub data Unreadable { place: Size, entry: RawJson }

// Part of a dive could be mostly near animals or mostly far ones, so only whole dives are logged.
pub type Logbook {
  pub readonly dives: List<Dive> = [],
  pub readonly unreadable: List<Unreadable> = [],
}
  claim every dive in @dives { dive.is_finished() }

// This is the layout that's saved, but only `from_text` and `to_text` cope with a damaged dive.
pub Logbook is Json {
  is_saved = true
  skip unreadable
}

// The same layout, with its dives not yet read.
data Entries is Json { dives: List<RawJson> }

pub fn Logbook.new() -> Logbook { Logbook {} }

pub fn Logbook.is_empty(self) -> Bool { @dives.is_empty() and @unreadable.is_empty() }

pub fn Logbook.has(self, dive: Dive) -> Bool {
  @dives.any(it => it.first_drawn() == dive.first_drawn())
}

// Returns none if the text isn't a list of dives at all.
pub fn from_text(text: Str) -> Logbook? {
  // A sound log is read in one go. Any object at all would pass for an empty one.
  if json.try_decode<Logbook>(text) is some(sound) and not sound.is_empty() { return sound }
  saved = try json.try_decode<Entries>(text)
  from_entries(saved.dives)
}

pub fn to_text(logbook: Logbook) -> Text { json.encode(Entries { dives: logbook.entries() }) }

fn from_entries(entries: [RawJson]) -> Logbook {
  // Whole dives are read in order, whatever is beside them, and every other entry is counted.
  claim result.dives == entries.filter_map(whole_dive_in)
  claim result.dives.size + result.unreadable.size == entries.size

  var logbook = Logbook()
  for place, entry in entries {
    if whole_dive_in(entry) is some(dive) {
      logbook.dives.push(dive)
    } else {
      logbook.unreadable.push(Unreadable { place, entry })
    }
  }

  logbook
}

fn whole_dive_in(entry: RawJson) -> Dive? {
  // A finished dive that's just as it was written is never taken for a damaged one.
  claim every written: Dive {
    if written.is_finished() and entry.text() == json.encode(written) { result == written }
  }

  dive = try json.try_decode<Dive>(entry.text())
  if dive.is_finished() { dive } else { none }
}

fn Logbook.entries(self) -> List<RawJson> {
  claim result.size == @dives.size + @unreadable.size

  var entries = @dives.map(dive => json.encode_raw(dive))
  for it in @unreadable { entries.insert(it.place, it.entry) }
  entries
}

// A duplicated tab can finish a dive that's already here, with the answers known. The first stands,
// whatever either has skipped.
pub fn Logbook.add(edit self, dive: Dive) {
  spec is_new = every logged in old @dives { logged.first_drawn() != dive.first_drawn() }
  claim @dives == if dive.is_finished() and is_new { old @dives + [dive] } else { old @dives }
  claim identical(@unreadable, old @unreadable)

  // No dive's calls come to count twice. This isn't the type's claim, since a log that was saved
  // with a repeat in it still has to be read.
  claim @dives.count(it => it.first_drawn() == dive.first_drawn())
    <= max(old @dives.count(it => it.first_drawn() == dive.first_drawn()), 1)

  if dive.is_finished() and not @has(dive) { @dives.push(dive) }
}

pub fn Logbook.followed_by(self, later: [Dive]) -> Logbook {
  // Nothing that was here is lost or moved, and every later dive that's finished is there too.
  claim result.dives.starts_with(@dives) and identical(result.unreadable, @unreadable)
  claim every dive in later {
    if dive.is_finished() {
      result.dives.any(it => it.first_drawn() == dive.first_drawn())
    }
  }

  // New dives come last, in their order.
  spec are_new = every i, dive in later {
    dive.is_finished()
      and not @has(dive)
      and every earlier in 0..i { later[earlier].first_drawn() != dive.first_drawn() }
  }

  claim if are_new { result.dives == @dives + later }

  var logbook = copy self
  for dive in later { logbook.add(dive) }
  logbook
}

pub fn Logbook.recent_calls(self) -> List<Call> {
  spec counted = min(@dives.size, 5)
  claim result == @dives[@dives.size - counted..].flat_map(dive => dive.calls())

  // These are equally many at each distance, though the ones in a single band needn't be.
  claim every range: Range {
    result.count(call => call.animal.range() == range) == 3 * counted
  }

  prove every range: Range {
    @dives[@dives.size - counted..]
        .flat_map(dive => dive.calls())
        .count(call => call.animal.range() == range)
      == 3 * counted
  } by {
    whole_dives_are_balanced(@dives[@dives.size - counted..], range)
  }

  @dives[max(@dives.size - recent_dives, 0)..].flat_map(dive => dive.calls())
}

proof fn whole_dives_are_balanced(dives: [Dive], range: Range) {
  require every dive in dives { dive.is_finished() }
  claim dives.flat_map(dive => dive.calls()).count(call => call.animal.range() == range)
    == 3 * dives.size

  if dives.size > 0 {
    whole_dives_are_balanced(dives[..dives.size - 1], range)
    spec last = dives[dives.size - 1]
    prove last.calls().count(call => call.animal.range() == range) == 3
  }
}
