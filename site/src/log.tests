import random { Rng }
import test_tabs { BrowserTab, TestColor, css, wait }
import ./pixels { is_octopus }
import ./playing { open_log, open_page, reload_and_open_log, text_of }
import ./samples { log_of, mixed_dive, poor_dive, saved_dive, spans }

with test_tabs

test "the log names the sway that was enough, and tallies each band" {
  tab = open_log([mixed_dive()])
  expect text_of(tab, ".eyebrow").lower_ascii() == "a first estimate, from one dive"
  expect text_of(tab, "h1") == "You judge well with about 75 cm of sway"
  expect text_of(tab, "h1 em") == "75 cm"
  expect text_of(tab, ".needed h2") == "31 to 80 cm of sway"
  expect tab.texts(css(".band p")) == [
    "1 of 3 good, typically 50% off",
    "2 of 3 good, typically 20% off",
    "3 of 3 good, typically 10% off",
  ]
  expect tab.texts(css(".ranges dd")) == List.filled(3, "Dive more to find out")
}

test "each dot is in its band and column, at the height of its miss" {
  tab = open_log([mixed_dive()])
  var heights = List<Text>()
  for band in ["narrow", "moderate", "wide"] {
    for range in ["near", "middle", "far"] {
      heights.push(tab.attribute(css(".band-{band} .column-{range} circle"), "cy") else "")
    }
  }

  expect heights == ["-10", "50", "-100", "0", "-20", "40", "-5", "20", "-10"]
  expect tab.count(css("circle.good")) == 6
}

test "a call counts under the sway that was used, and not under its rail" {
  tab = open_log([saved_dive(spans, [4, 4, 4, 4, 6, 6, 6, 6, 6])])
  expect text_of(tab, "h1") == "You judge well with about 6 cm of sway"
  expect tab.texts(css(".band p")) == [
    "9 of 9 good, typically 0% off",
    "No calls with this much sway",
    "No calls with this much sway",
  ]
}

test "after three dives, each distance has a finding of its own" {
  tab = open_log([mixed_dive(), mixed_dive(), poor_dive()])
  expect tab.texts(css(".ranges div")) == [
    "Near animals About 10 cm is enough",
    "Middle animals About 30 cm is enough",
    "Far animals About 75 cm is enough",
  ]
}

test "old dives drop out of the findings" {
  tab = open_log(List.filled(4, mixed_dive()) + List.filled(5, poor_dive()))
  expect text_of(tab, ".eyebrow").lower_ascii() == "from your last 5 dives"
  expect text_of(tab, "h1") == "No sway has been enough overall" and tab.count(css(".needed")) == 0
  expect tab.texts(css(".band b")) == List.filled(3, "5 of 15 good")
  expect tab.texts(css(".ranges dd"))[1..] == List.filled(2, "Nothing is enough yet")
}

// A dive of a 1 m, a 2 m and a 4 m animal on each rail. Each has a mark, which is "+" for a call of
// its real size and "-" for one of 30 cm.
fn marked(marks: Str, sways: [Int] = [10, 10, 10, 30, 30, 30, 80, 80, 80]) -> Text {
  sizes = [100, 200, 400, 100, 200, 400, 100, 200, 400]
  signs = marks.replace(" ", "")
  saved_dive(
    List.filled_by(9, i => if signs[i] == '+' { sizes[i] } else { 30 }),
    sways,
    sizes: sizes,
  )
}

// The headline, the card that has the badge, and "By distance".
fn findings_of(dives: [Text]) -> List<Text> {
  tab = open_log(dives)
  found = [text_of(tab, "h1"), text_of(tab, ".band:has(.badge) h2")] + tab.texts(css(".ranges dd"))
  tab.close()
  found
}

test "a player who misses every far animal is praised only for the near and middle ones" {
  tab = open_log(List.filled(5, marked("++- ++- ++-")))
  expect text_of(tab, "h1") == "You judge near and middle animals well with about 10 cm of sway"
  expect tab.count(css(".badge, .needed")) == 0
  expect tab.texts(css(".band b")) == List.filled(3, "10 of 15 good")
  expect tab.texts(css(".ranges dd"))
    == ["About 10 cm is enough", "About 10 cm is enough", "Nothing is enough yet"]
}

test "the headline takes the narrowest sway that holds at every distance" {
  (far_right, far_wrong) = (marked("++- +++ +++"), marked("++- ++- +++"))
  expect findings_of(List.filled(3, far_right) + List.filled(2, far_wrong))[..2]
    == ["You judge well with about 80 cm of sway", "31 to 80 cm of sway"]
  for right in [4, 2] {
    expect findings_of(List.filled(right, far_right) + [far_wrong])[..2]
      == ["You judge well with about 30 cm of sway", "11 to 30 cm of sway"]
  }
}

test "one dive is enough for a headline" {
  expect findings_of([marked("+++ +++ +++")])[..2]
    == ["You judge well with about 10 cm of sway", "Up to 10 cm of sway"]
  expect findings_of([marked("++- +++ +++")])[..2]
    == ["You judge well with about 30 cm of sway", "11 to 30 cm of sway"]
  expect findings_of([marked("--- --- ---")])[..2] == ["No sway has been enough yet", ""]
}

test "the headline names just the distances at which its sway holds, nearest first" {
  only_near = marked("--- +-- +--", sways: [5, 5, 5, 20, 5, 5, 20, 5, 5])
  expect findings_of([only_near, only_near])[..2]
    == ["You judge near animals well with about 20 cm of sway", ""]
  expect findings_of(
    List.filled(3, marked("+++ +++ +++")) + List.filled(2, marked("+-- ++- ++-"))
  )[..2] == ["You judge near and middle animals well with about 30 cm of sway", ""]
  expect findings_of([marked("+-+ -++ ++-")])[..2]
    == ["You judge near and far animals well with about 10 cm of sway", ""]
}

const dive_more = "Dive more to find out"
const nothing_yet = "Nothing is enough yet"
const about_10 = "About 10 cm is enough"

test "one or two good calls at a distance's widest sway ask for more dives" {
  sways = [10, 10, 10, 10, 10, 10, 80, 80, 80]
  (right, far_wrong) = (marked("--- --- +++", sways: sways), marked("--- --- ++-", sways: sways))
  expect findings_of([right, right]) == [
    "You judge well with about 80 cm of sway",
    "31 to 80 cm of sway",
    dive_more,
    dive_more,
    dive_more,
  ]
  expect findings_of([right, far_wrong]) == [
    "You judge near and middle animals well with about 80 cm of sway",
    "",
    dive_more,
    dive_more,
    nothing_yet,
  ]
}

// Five dives with every near and middle call right, and this many far ones on each rail.
fn with_far_right(on_each_rail: [Int]) -> List<Text> {
  List.filled_by(5, dive => {
    marked(on_each_rail.map(right => if dive < right { "+++" } else { "++-" }).join(" "))
  })
}

test "a sway doesn't hold at a distance where nothing is enough, or where it takes more" {
  expect findings_of(with_far_right([4, 3, 2])) == [
    "You judge near and middle animals well with about 10 cm of sway",
    "",
    about_10,
    about_10,
    nothing_yet,
  ]
  expect findings_of(with_far_right([4, 1, 4])) == [
    "You judge well with about 80 cm of sway",
    "31 to 80 cm of sway",
    about_10,
    about_10,
    "About 80 cm is enough",
  ]
  expect findings_of(with_far_right([4, 3, 3])) == [
    "You judge well with about 10 cm of sway",
    "Up to 10 cm of sway",
    about_10,
    about_10,
    about_10,
  ]
}

test "if a sway is enough only at some distance, the headline says that none is overall" {
  expect findings_of(List.filled(5, marked("+-- +-- +--")))
    == ["No sway has been enough overall", "", about_10, nothing_yet, nothing_yet]
  expect findings_of(List.filled(5, marked("--- --- ---")))
    == ["No sway has been enough yet", "", nothing_yet, nothing_yet, nothing_yet]
}

// Up to 10 cm is the only group that's enough, but no distance has three calls in it.
test "the headline passes over a sway that holds nowhere" {
  dive = marked("-++ -++ -++", sways: [30, 10, 10, 30, 30, 30, 30, 30, 30])
  expect findings_of([dive, dive]) == [
    "No sway has been enough overall",
    "",
    nothing_yet,
    "About 30 cm is enough",
    "About 30 cm is enough",
  ]
}

// Each distance has a chance of its own of a good call, and some looks use only a shorter rail's
// length. So a figure is always 10, 30 or 80 cm, and tells its group.
fn random_dives(edit rng: Rng) -> List<Text> {
  chances = List.filled_by(3, _ => [0.2, 0.6, 0.9][rng.below(3)])
  List.filled_by(1 + rng.below(5), _ => {
    marks = List.filled_by(9, i => if rng.float() < chances[i % 3] { "+" } else { "-" })
    sways = List.filled_by(9, i => [10, 30, 80][min(i / 3, rng.below(6))])
    marked(marks.join(""), sways: sways)
  })
}

fn figure_in(words: Str) -> Int? { words.words().list().filter_map(it => it.to_int()).first() }

test "whatever the dives, the headline's words never contradict those of \"By distance\"" {
  set_time_limit(3m)
  tab = open_log([mixed_dive()])
  var rng = random.new(2), openings = Set<Text>()
  for _ in 0..150 {
    tab.store(:local, "logbook", log_of(random_dives(edit rng)))
    (headline, needs) = (text_of(tab, "h1"), tab.texts(css(".ranges dd")))
    if figure_in(headline) is some(sway) {
      openings.add(headline.first_bytes(14))
      for i, distance in ["near", "middle", "far"] {
        if headline.contains(distance) or headline.starts_with("You judge well") {
          expect needs[i] == dive_more or (figure_in(needs[i]) is some(needed) and needed <= sway)
        }
      }
    } else {
      openings.add(headline)
      has_figure = needs.any(it => figure_in(it) is not none)
      expect headline == "No sway has been enough {if has_figure { "overall" } else { "yet" }}"
    }
  }

  // It began with "well" and with each distance, and said both of the others.
  expect openings.size == 6
}

test "the table lists the latest dive, sorts by size, and can show an earlier dive" {
  tab = open_log([poor_dive(), mixed_dive()])
  expect tab.texts(css("tbody tr")) == [
    "1 Near, 3 m 10 cm 1 m 1.1 m 10% too big",
    "2 Middle, 6 m 9 cm 2 m 1 m 50% too small",
    "3 Far, 12 m 10 cm 4 m 9 m 125% too big",
    "4 Near, 1.5 m 24 cm 50 cm 50 cm exactly right",
    "5 Middle, 4.5 m 30 cm 1.5 m 1.8 m 20% too big",
    "6 Far, 15 m 26 cm 5 m 3 m 40% too small",
    "7 Near, 2.4 m 80 cm 80 cm 84 cm 5% too big",
    "8 Middle, 7.5 m 60 cm 2.5 m 2 m 20% too small",
    "9 Far, 9 m 75 cm 3 m 3.3 m 10% too big",
  ]
  tab.click("Real size")
  expect tab.texts(css("tbody tr"))[1] == "7 Near, 2.4 m 80 cm 80 cm 84 cm 5% too big"
  tab.type("Dive", "Dive 1: 3 of 9 good")
  expect tab.texts(css("tbody tr"))[8] == "6 Far, 15 m 30 cm 5 m 30 cm 94% too small"
  tab.type("Dive", "Dive 2: 6 of 9 good")
  expect tab.texts(css("tbody tr"))[8] == "6 Far, 15 m 26 cm 5 m 3 m 40% too small"
}

test "the chosen dive's portrait begins with its two largest animals, at one scale" {
  tab = open_log([mixed_dive(), poor_dive().replace("500", "270").replace("400", "280")])
  tab.type("Dive", "Dive 1: 6 of 9 good")
  wait(200ms)
  canvas = css(".portrait canvas")

  // At 0.39 pixels to the centimeter, these are the middles of their mantles.
  for (x, y, span) in [(207.0, 71.0, 500.0), (392.0, 98.0, 400.0)] {
    across = List.filled_by(90, i => tab.color_at(canvas, x + F64(i - 45), y)).count(is_octopus)
    expect F64(across).is_near(0.3 * 0.39 * span, 3.0)
  }
}

// A frozen tab misses some of another's saves, and then catches up all at once.
test "the portrait follows a log that's been erased and refilled in another tab" {
  tab = open_log([poor_dive().replace("500", "270").replace("400", "280")])
  tab.store(:local, "logbook", log_of([]), is_heard: false)
  tab.store(:local, "logbook", log_of([mixed_dive()]))
  wait(200ms)
  expect tab.texts(css("tbody tr"))[5] == "6 Far, 15 m 26 cm 5 m 3 m 40% too small"
  expect is_octopus(tab.color_at(css(".portrait canvas"), 207.0, 50.0))
}

fn shown(tab: BrowserTab) -> (Text, List<TestColor>) {
  wait(200ms)
  row = List.filled_by(100, i => tab.color_at(css(".portrait canvas"), F64(11 * i), 160.0))
  (tab.screen(), row)
}

test "whatever another tab saves, the log shows just what it would if it were opened afresh" {
  set_time_limit(2m)
  (large, small) = (mixed_dive(), poor_dive().replace("500", "270").replace("400", "280"))
  tab = open_page(log: log_of([large]), is_calm: true)
  tab.click("Dive log")
  logs: List<List<Text>> = [[small], [small, large], [large, small], [large]]
  for dives in logs {
    earlier = shown(tab)
    tab.store(:local, "logbook", log_of(dives))
    updated = shown(tab)
    reload_and_open_log(tab)
    is_as_fresh = updated == shown(tab)
    expect is_as_fresh and updated.1 != earlier.1
  }
}

test "on a phone, each sighting has all its facts in two lines" {
  // These give the longest words, such as "Middle, 7.98 m" with "under 1% too small".
  sizes = [116, 266, 599, 50, 233, 267, 101, 117, 333]
  tab = open_log([
    saved_dive([115, 265, 195, 900, 195, 195, 105, 900, 30], List.filled(9, 80), sizes: sizes),
  ])
  facts = tab.texts(css("tbody tr"))
  for width in [320, 360, 390, 768, 769] {
    tab.resize(width, 800)
    expect tab.texts(css("tbody tr")) == facts and not tab.overflows_horizontally(css("html"))
    for number in 1..=9 {
      row = tab.bounding_box(css("tbody tr:nth-child({number})"))
      cells = tab.bounding_boxes(css("tbody tr:nth-child({number}) td"))
      expect row.height < 64.0 and Set.of(cells.map(it => it.y.round().to_int())).size <= 2
      expect cells.size == 6 and cells.all(cell => {
        cell.x + cell.width <= F64(width) and cells.count(it => it.overlaps(cell)) == 1
      })
    }
  }
}

test "a hint says that the portrait scrolls, just when it does" {
  tab = open_log([mixed_dive()])
  for (width, scrolls) in [(390, true), (1097, true), (1098, false), (1280, false)] {
    tab.resize(width, 800)
    expect tab.overflows_horizontally(css(".portrait")) == scrolls
    expect tab.is_visible("Scroll sideways to see all nine") == scrolls
  }
}
