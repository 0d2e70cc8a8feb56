// What a set of calls says about how much sway the player needs.
import ./animal { Range }
import ./call { Call, Sway }

// Calls are grouped by the sway that was really used, which may be less than the rail allowed.
pub table Band | label: Str    | least: Sway | most: Sway {
  narrow       | "Up to 10 cm" | 0           | 10
  moderate     | "11 to 30 cm" | 11          | 30
  wide         | "31 to 80 cm" | 31          | 80
}

// Every sway is in just one band.
claim every sway: Sway { Band.all.count(band => band.least <= sway <= band.most) == 1 }

pub const fewest_calls = 3

pub fn Band.holds(self, call: Call) -> Bool { @least <= call.sway <= @most }

pub data Tally { good: Size, total: Size }

pub fn tally(calls: [Call], least: Sway = 0, most: Sway = 80) -> Tally {
  Tally {
    good: calls.count(call => least <= call.sway <= most and call.is_good()),
    total: calls.count(call => least <= call.sway <= most),
  }
}

// To judge well is to get two calls in three good.
fn Tally.is_reliable(self) -> Bool { @total >= fewest_calls and 3 * @good >= 2 * @total }

// More sway can only show more. So if wider sways drag the record down, a band's success was luck.
fn is_enough(band: Band, calls: [Call]) -> Bool {
  tally(calls, least: band.least, most: band.most).is_reliable()
    and tally(calls, least: band.least).is_reliable()
}

// The narrowest band in which the player judges well, if there's one.
pub fn needed_band(calls: [Call]) -> Band? {
  claim (result is none) == every band: Band { not is_enough(band, calls) }
  claim if result is some(needed) {
    is_enough(needed, calls)
      and every band: Band { band.most >= needed.most or not is_enough(band, calls) }
  }

  // Nobody is told that a sway is enough on the strength of a call or two, or of mostly bad ones.
  claim if result is some(needed) {
    spec made = calls.count(call => needed.least <= call.sway <= needed.most)
    spec good = calls.count(call => needed.least <= call.sway <= needed.most and call.is_good())
    made >= 3 and 3 * good >= 2 * made
  }

  Band.all.first_where(band => is_enough(band, calls))
}

pub type Need = too_few_calls | not_found | found(band: Band, usual_sway: Int)

// This says again what README.md does, apart from the code above, so that a slip there shows.
spec fn judges_well(calls: [Call], least: Int, most: Int) -> Bool {
  made = calls.count(call => least <= call.sway <= most)
  good = calls.count(call => least <= call.sway <= most and call.is_good())
  made >= 3 and 3 * good >= 2 * made
}

spec fn suffices(calls: [Call], least: Int, most: Int) -> Bool {
  judges_well(calls, least, most) and judges_well(calls, least, 80)
}

pub fn need(calls: [Call]) -> Need {
  claim if suffices(calls, 0, 10) {
    result is :found(:narrow, _)
  } else if suffices(calls, 11, 30) {
    result is :found(:moderate, _)
  } else if suffices(calls, 31, 80) {
    result is :found(:wide, _)
  } else {
    result is :not_found | :too_few_calls
  }

  claim (result is :too_few_calls) == every band: Band {
    calls.count(call => band.least <= call.sway <= band.most) < 3
  }

  claim if result is :found(band, sway) {
    is_median(
      sway,
      calls.filter(call => band.least <= call.sway <= band.most).map(call => Int(call.sway)),
    )
  }

  // Nobody is told to sway by an amount that's outside the band in which they did well.
  claim if result is :found(band, sway) { band.least <= sway <= band.most }

  if needed_band(calls) is some(band) {
    sways = calls.filter(call => band.holds(call)).map(call => Int(call.sway))
    return :found(band, median(sways) else panic("a band that's enough has calls"))
  }

  has_evidence = Band.all.any(band => calls.count(call => band.holds(call)) >= fewest_calls)
  if has_evidence { :not_found } else { :too_few_calls }
}

// The player is told that they judge well at these distances, which are listed nearest first.
pub data Headline { band: Band, usual_sway: Int, ranges: List<Range> }

pub fn headline(calls: [Call]) -> Headline? {
  // Nobody is praised at a distance where that sway has no calls, or fewer than two in three good.
  claim if result is some(told) {
    every range in told.ranges { does_well_at(range, told.band, calls) }
  }

  :found(band, usual_sway) = need(calls) else return none
  Headline { band, usual_sway, ranges: [:near, :middle, :far] }
}

spec fn does_well_at(range: Range, band: Band, calls: [Call]) -> Bool {
  there = calls.filter(call => {
    band.least <= call.sway <= band.most and range.least_span <= call.animal.span <= range.most_span
  })

  there.size >= 1 and 3 * there.count(call => call.is_good()) >= 2 * there.size
}

// This is a median, so that one wild guess doesn't swamp the rest.
pub fn typical_miss(calls: [Call]) -> Int? {
  claim if result is some(miss) {
    is_median(miss, calls.map(call => call.miss()))
  } else {
    calls.is_empty()
  }

  median(calls.map(call => call.miss()))
}

// At least half of the numbers are no larger than it, and at least half are no smaller.
spec fn is_median(middle: Int, numbers: [Int]) -> Bool {
  2 * numbers.count(it => it <= middle) >= numbers.size
    and 2 * numbers.count(it => it >= middle) >= numbers.size
}

// Halfway between two numbers, it rounds up.
fn median(numbers: [Int]) -> Int? {
  claim (result is none) == numbers.is_empty()
  claim if result is some(middle) { is_median(middle, numbers) }

  if numbers.is_empty() { return none }
  sorted = numbers.sorted()
  (sorted[(sorted.size - 1) / 2] + sorted[sorted.size / 2]).ceil_div(2)
}
