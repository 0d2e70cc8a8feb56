// The findings' rules, said again from README.md, apart from the code, so that a slip there shows.
// Each checks the function of the same name in findings.stet, unless its comment names another.
import ./animal { Range }
import ./call { Call }
import ./findings { Band, need_at }

spec fn is_reliable(calls: [Call], least: Int, most: Int) -> Bool {
  made = calls.count(call => least <= call.sway <= most)
  good = calls.count(call => least <= call.sway <= most and call.is_good())
  made >= 3 and 3 * good >= 2 * made
}

pub spec fn is_enough(calls: [Call], least: Int, most: Int) -> Bool {
  is_reliable(calls, least, most) and is_reliable(calls, least, 80)
}

// The widest band that has any calls has only one or two, and they're good.
pub spec fn is_widest_promising(calls: [Call]) -> Bool {
  any band: Band {
    spec made = calls.count(call => band.least <= call.sway <= band.most)
    spec good = calls.count(call => band.least <= call.sway <= band.most and call.is_good())
    1 <= made <= 2 and good == made and every call in calls { call.sway <= band.most }
  }
}

pub spec fn is_mostly_good_at(range: Range, band: Band, calls: [Call]) -> Bool {
  made = calls.count(call => is_made_at(range, band, call))
  good = calls.count(call => is_made_at(range, band, call) and call.is_good())
  made >= 1 and 3 * good >= 2 * made
}

// This is a part of `is_mostly_good_at`.
spec fn is_made_at(range: Range, band: Band, call: Call) -> Bool {
  band.least <= call.sway <= band.most and range.least_span <= call.animal.span <= range.most_span
}

pub spec fn holds_at(range: Range, band: Band, calls: [Call]) -> Bool {
  there = need_at(range, calls)
  takes_more = there is :found(needed, _) and needed.least > band.most
  is_mostly_good_at(range, band, calls) and there is not :not_found and not takes_more
}

// This checks `median`. At least half of the numbers are no larger, and at least half no smaller.
pub spec fn is_median(middle: Int, numbers: [Int]) -> Bool {
  2 * numbers.count(it => it <= middle) >= numbers.size
    and 2 * numbers.count(it => it >= middle) >= numbers.size
}
