// The distances at which the player keeps missing the same way.
import ./animal { Range }
import ./call { Call }
import ./findings { median }
import ./findings_spec { is_median }

pub const fewest_dives = 3

// A miss of up to this many percent is in neither direction.
pub const slight_percent = 10

pub data Lean { range: Range, is_too_big: Bool, usual_miss: Int }

// `calls` are those of this many dives. Returns none if that's too few to tell.
pub fn leans_in(calls: [Call], dives: Int) -> List<Lean>? {
  claim (result is none) == (dives < 3)
  claim if result is some(leans) {
    leans == [Range.near, :middle, :far].filter_map(range => lean_at(range, calls))
  }

  if dives < fewest_dives { return none }
  Range.all.filter_map(range => lean_at(range, calls))
}

fn lean_at(range: Range, calls: [Call]) -> Lean? {
  claim (result is none) == not (does_lean(range, true, calls) or does_lean(range, false, calls))
  claim if result is some(lean) {
    lean.range == range
      and does_lean(range, lean.is_too_big, calls)
      and is_median(
        lean.usual_miss,
        calls.filter(call => is_off_at(range, lean.is_too_big, call)).map(call => call.miss()),
      )
  }

  // Nobody is told of a lean that's too slight to matter, or that they also have the other way.
  claim if result is some(lean) {
    lean.usual_miss > 10 and not does_lean(range, not lean.is_too_big, calls)
  }

  // No call is off in both directions.
  prove calls.count(call => is_off_at(range, true, call))
      + calls.count(call => is_off_at(range, false, call))
    <= calls.count(call => range.least_span <= call.animal.span <= range.most_span)
  lean_toward(true, range, calls) else lean_toward(false, range, calls)
}

fn lean_toward(is_too_big: Bool, range: Range, calls: [Call]) -> Lean? {
  claim (result is not none) == does_lean(range, is_too_big, calls)
  claim if result is some(lean) {
    lean.range == range
      and lean.is_too_big == is_too_big
      and lean.usual_miss > 10
      and is_median(
        lean.usual_miss,
        calls.filter(call => is_off_at(range, is_too_big, call)).map(call => call.miss()),
      )
  }

  made = calls.count(call => call.animal.range() == range)
  misses = calls.filter(call => counts_toward(is_too_big, range, call)).map(call => call.miss())
  if 4 * misses.size < 3 * made { return none }
  Lean { range, is_too_big, usual_miss: try median(misses) }
}

fn counts_toward(is_too_big: Bool, range: Range, call: Call) -> Bool {
  claim result == is_off_at(range, is_too_big, call)

  call.animal.range() == range and call.miss() > slight_percent and call.is_too_big() == is_too_big
}

// These say again what README.md does, apart from the code above, so that a slip there shows.
spec fn does_lean(range: Range, is_too_big: Bool, calls: [Call]) -> Bool {
  made = calls.count(call => range.least_span <= call.animal.span <= range.most_span)
  made > 0 and 4 * calls.count(call => is_off_at(range, is_too_big, call)) >= 3 * made
}

// A miss rounds to over 10% from 10.5% on.
spec fn is_off_at(range: Range, is_too_big: Bool, call: Call) -> Bool {
  span = call.animal.span
  excess = if is_too_big { call.guess - span } else { span - call.guess }
  range.least_span <= span <= range.most_span and 200 * excess >= 21 * span
}
