// What a set of calls says about how much sway the player needs. The claims check each rule against
// findings_spec.stet.
import ./animal { Range }
import ./call { Call, Sway }
import ./findings_spec

// Calls are grouped by the sway that was really used, which may be less than the rail allowed.
pub table Band | label: Str    | least: Sway | most: Sway {
  narrow       | "Up to 10 cm" | 0           | 10
  moderate     | "11 to 30 cm" | 11          | 30
  wide         | "31 to 80 cm" | 31          | 80
}

// Every sway is in just one band.
claim every sway: Sway { Band.all.count(band => band.least <= sway <= band.most) == 1 }

pub const fewest_calls = 3

pub fn Band.includes(self, call: Call) -> Bool { @least <= call.sway <= @most }

pub data Tally { good: Size, total: Size }

pub fn tally(calls: [Call], least: Sway = 0, most: Sway = 80) -> Tally {
  Tally {
    good: calls.count(call => least <= call.sway <= most and call.is_good()),
    total: calls.count(call => least <= call.sway <= most),
  }
}

// To judge well is to get two calls in three good.
fn Tally.is_mostly_good(self) -> Bool { 3 * @good >= 2 * @total }
fn Tally.is_reliable(self) -> Bool { @total >= fewest_calls and @is_mostly_good() }

// More sway can only show more. So if wider sways drag the record down, a band's success was luck.
fn is_enough(band: Band, calls: [Call]) -> Bool {
  tally(calls, least: band.least, most: band.most).is_reliable()
    and tally(calls, least: band.least).is_reliable()
}

// The narrowest band in which the player judges well, if there's one.
fn needed_band(calls: [Call]) -> Band? {
  claim (result is none) == every band: Band { not is_enough(band, calls) }
  claim if result is some(needed) {
    is_enough(needed, calls)
      and every band: Band { band.most >= needed.most or not is_enough(band, calls) }
  }

  Band.all.first_where(band => is_enough(band, calls))
}

pub type Need = too_few_calls | not_found | found(band: Band, usual_sway: Int)

pub fn need(calls: [Call]) -> Need {
  // Nobody is told that a sway is enough on the strength of a call or two, or of mostly bad ones.
  claim if findings_spec.is_enough(calls, 0, 10) {
    result is :found(:narrow, _)
  } else if findings_spec.is_enough(calls, 11, 30) {
    result is :found(:moderate, _)
  } else if findings_spec.is_enough(calls, 31, 80) {
    result is :found(:wide, _)
  } else {
    result is :not_found | :too_few_calls
  }

  spec is_sparse = every band: Band {
    calls.count(call => band.least <= call.sway <= band.most) < 3
  }

  claim if result is not :found(_, _) {
    (result is :too_few_calls) == (is_sparse or findings_spec.is_widest_promising(calls))
  }

  claim if result is :found(band, sway) {
    findings_spec.is_median(
      sway,
      calls.filter(call => band.least <= call.sway <= band.most).map(call => Int(call.sway)),
    )
  }

  // Nobody is told to sway by an amount that's outside the band in which they did well.
  claim if result is :found(band, sway) { band.least <= sway <= band.most }

  if needed_band(calls) is some(band) { return :found(band, usual_sway(band, calls)) }
  has_evidence = Band.all.any(band => calls.count(call => band.includes(call)) >= fewest_calls)
  if has_evidence and not is_widest_promising(calls) { :not_found } else { :too_few_calls }
}

// The widest band that's been tried has gone well, but too seldom to tell.
fn is_widest_promising(calls: [Call]) -> Bool {
  widest = Band.all.last_where(band => calls.any(call => band.includes(call))) else return false
  there = tally(calls, least: widest.least, most: widest.most)
  there.total < fewest_calls and there.good == there.total
}

// What "By distance" says of these animals.
pub fn need_at(range: Range, calls: [Call]) -> Need {
  claim result
    == need(calls.filter(call => range.least_span <= call.animal.span <= range.most_span))

  need(calls.filter(call => call.animal.range() == range))
}

fn usual_sway(band: Band, calls: [Call]) -> Int {
  sways = calls.filter(call => band.includes(call)).map(call => Int(call.sway))
  median(sways) else panic("a band that's enough has calls")
}

// The player is told that they judge well at these distances, which are listed nearest first.
pub data Praise { band: Band, usual_sway: Int, ranges: List<Range> }

pub fn Praise.holds_everywhere(self) -> Bool {
  claim result == every range: Range { @ranges.has(range) }

  Range.all.all(range => @ranges.has(range))
}

// With nothing to praise, a sway may still be enough at some distance, though none is overall.
pub type Headline = praise(Praise) | none_overall | none_yet

pub fn headline(calls: [Call]) -> Headline {
  spec has_figure = any range: Range { need_at(range, calls) is :found(_, _) }
  claim match result {
    :praise(told) => praise(calls) == told
    :none_overall => praise(calls) is none and has_figure
    :none_yet => praise(calls) is none and not has_figure
  }

  if praise(calls) is some(told) { return :praise(told) }
  if Range.all.any(range => need_at(range, calls) is :found(_, _)) {
    :none_overall
  } else {
    :none_yet
  }
}

// The band whose card has the "Enough" badge.
pub fn Headline.badged_band(self) -> Band? {
  if self is :praise(told) and told.holds_everywhere() { told.band } else { none }
}

// Of the bands that are enough and hold somewhere, this takes the one that holds at the most
// distances.
fn praise(calls: [Call]) -> Praise? {
  // Nobody is praised at a distance where that sway has no calls, or fewer than two in three good.
  claim if result is some(told) {
    every range in told.ranges { findings_spec.is_mostly_good_at(range, told.band, calls) }
  }

  // Nor where "By distance" says that nothing is enough, or that it takes a wider sway.
  claim if result is some(told) {
    every range in told.ranges {
      spec there = need_at(range, calls)
      there is :too_few_calls or (there is :found(needed, _) and needed.most <= told.band.most)
    }
  }

  // No distance at which it holds is left out, and there's always one to name.
  claim if result is some(told) {
    told.ranges == [Range.near, :middle, :far].filter(
      range => findings_spec.holds_at(range, told.band, calls)
    ) and not told.ranges.is_empty()
  }

  claim (result is none) == every band: Band {
    not findings_spec.is_enough(calls, band.least, band.most)
      or every range: Range { not findings_spec.holds_at(range, band, calls) }
  }

  claim if result is some(told) {
    findings_spec.is_enough(calls, told.band.least, told.band.most) and every other: Band {
      spec held = Range.all.count(range => findings_spec.holds_at(range, other, calls))
      if findings_spec.is_enough(calls, other.least, other.most) {
        held < told.ranges.size or (held == told.ranges.size and told.band.most <= other.most)
      }
    }
  }

  claim if result is some(Praise { band, usual_sway: sway, .. }) {
    band.least <= sway <= band.most
      and findings_spec.is_median(
        sway,
        calls.filter(call => band.least <= call.sway <= band.most).map(call => Int(call.sway)),
      )
  }

  // On a tie the first wins, which is the narrowest.
  enough = Band.all.filter(band => is_enough(band, calls))
  band = try enough.max_by(it => ranges_held(it, calls).size)
  ranges = ranges_held(band, calls)
  if ranges.is_empty() { return none }
  Praise { band, usual_sway: usual_sway(band, calls), ranges }
}

fn ranges_held(band: Band, calls: [Call]) -> List<Range> {
  claim result.size == Range.all.count(range => findings_spec.holds_at(range, band, calls))

  Range.all.filter(range => holds_at(range, band, calls))
}

// Whether the headline may name this distance, for this band.
fn holds_at(range: Range, band: Band, calls: [Call]) -> Bool {
  claim result == findings_spec.holds_at(range, band, calls)

  is_mostly_good_at(range, band, calls) and match need_at(range, calls) {
    :found(needed, _) => needed.most <= band.most
    :too_few_calls => true
    :not_found => false
  }
}

fn is_mostly_good_at(range: Range, band: Band, calls: [Call]) -> Bool {
  claim result == findings_spec.is_mostly_good_at(range, band, calls)

  there = tally(calls.filter(it => it.animal.range() == range), least: band.least, most: band.most)
  there.total > 0 and there.is_mostly_good()
}

// This is a median, so that one wild guess doesn't swamp the rest.
pub fn typical_miss(calls: [Call]) -> Int? {
  claim if result is some(miss) {
    findings_spec.is_median(miss, calls.map(call => call.miss()))
  } else {
    calls.is_empty()
  }

  median(calls.map(call => call.miss()))
}

// Halfway between two numbers, it rounds up.
pub fn median(numbers: [Int]) -> Int? {
  claim (result is none) == numbers.is_empty()
  claim if result is some(middle) { findings_spec.is_median(middle, numbers) }

  if numbers.is_empty() { return none }
  sorted = numbers.sorted()
  (sorted[(sorted.size - 1) / 2] + sorted[sorted.size / 2]).ceil_div(2)
}
