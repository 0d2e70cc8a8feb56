// The dives that the player has finished, oldest first.
import json { Json }
import ./animal { Range }
import ./call { Call }
import ./dive { Dive }

// Findings come from this many of the latest dives, so that they follow a player who improves.
pub const recent_dives = 5

// Part of a dive could be mostly near animals or mostly far ones, so only whole dives are logged.
pub type Logbook { pub readonly dives: List<Dive> = [] }
  claim every dive in @dives { dive.is_finished() }

pub Logbook is Json

pub fn Logbook.new() -> Logbook { Logbook {} }

// A duplicated tab can finish a dive that's already here, with the answers known. The first stands.
pub fn Logbook.add(edit self, dive: Dive) {
  spec is_new = every logged in old @dives { logged.sightings != dive.sightings }
  claim @dives == if dive.is_finished() and is_new { old @dives + [dive] } else { old @dives }

  // No dive's calls come to count twice. This isn't the type's claim, since a log that was saved
  // with a repeat in it still has to be read.
  claim @dives.count(it => it.sightings == dive.sightings)
    <= max(old @dives.count(it => it.sightings == dive.sightings), 1)

  is_logged = @dives.any(it => it.sightings == dive.sightings)
  if dive.is_finished() and not is_logged { @dives.push(dive) }
}

pub fn Logbook.recent_calls(self) -> List<Call> {
  spec counted = min(@dives.size, 5)
  claim result == @dives[@dives.size - counted..].flat_map(dive => dive.calls())

  // These are equally many at each distance, though the ones in a single band needn't be.
  claim every range: Range {
    result.count(call => call.animal.range() == range) == 3 * counted
  }

  prove every range: Range {
    @dives[@dives.size - counted..]
        .flat_map(dive => dive.calls())
        .count(call => call.animal.range() == range)
      == 3 * counted
  } by {
    whole_dives_are_balanced(@dives[@dives.size - counted..], range)
  }

  @dives[max(@dives.size - recent_dives, 0)..].flat_map(dive => dive.calls())
}

proof fn whole_dives_are_balanced(dives: [Dive], range: Range) {
  require every dive in dives { dive.is_finished() }
  claim dives.flat_map(dive => dive.calls()).count(call => call.animal.range() == range)
    == 3 * dives.size

  if dives.size > 0 {
    whole_dives_are_balanced(dives[..dives.size - 1], range)
    spec last = dives[dives.size - 1]
    prove last.calls().count(call => call.animal.range() == range) == 3
  }
}
