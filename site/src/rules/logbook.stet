// The dives that the player has finished, oldest first.
import json { Json }
import ./call { Call }
import ./dive { Dive }

// Findings come from this many of the latest dives, so that they follow a player who improves.
pub const recent_dives = 5

// Part of a dive could be mostly near animals or mostly far ones, so only whole dives are logged.
pub type Logbook { pub readonly dives: List<Dive> = [] }
  claim every dive in @dives { dive.is_finished() }

pub Logbook is Json

pub fn Logbook.new() -> Logbook { Logbook {} }

pub fn Logbook.add(edit self, dive: Dive) {
  claim @dives == if dive.is_finished() { old @dives + [dive] } else { old @dives }

  if dive.is_finished() { @dives.push(dive) }
}

pub fn Logbook.recent_calls(self) -> List<Call> {
  @dives[max(@dives.size - recent_dives, 0)..].flat_map(dive => dive.calls())
}
