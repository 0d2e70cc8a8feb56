import test_tabs { BrowserTab, css, open_blank_tab, wait }
import ./playing { text_of }

with test_tabs

// The same nine animals in each dive: near, middle and far on the short rail, then on the medium
// one and on the long one.
const spans = [100, 200, 400, 50, 150, 500, 80, 250, 300]

fn saved_dive(guesses: [Int], sways: [Int]) -> Text {
  rails = ["short", "medium", "long"]
  sightings = List.filled_by(
    9,
    i => "\{\"animal\":\{\"span\":{spans[i]},\"looks\":{i}},\"rail\":\"{rails[i / 3]}\"}",
  )
  answers = List.filled_by(9, i => "\{\"guess\":{guesses[i]},\"sway\":{sways[i]}}")
  "\{\"sightings\":[{sightings.join(",")}],\"answers\":[{answers.join(",")}]}"
}

// The misses are +10, −50, +125; 0, +20, −40; +5, −20, +10.
fn mixed_dive() -> Text {
  saved_dive([110, 100, 900, 50, 180, 300, 84, 200, 330], [10, 9, 10, 24, 30, 26, 80, 60, 75])
}

// Only the near animal is right on each rail.
fn poor_dive() -> Text {
  saved_dive([100, 30, 30, 50, 30, 30, 80, 30, 30], [8, 8, 8, 30, 30, 30, 80, 80, 80])
}

fn open_log(dives: [Text]) -> BrowserTab {
  tab = open_blank_tab()
  tab.store(:local, "logbook", "\{\"dives\":[{dives.join(",")}]}")
  tab.visit("/")
  tab.set_frame_rate(5)
  tab.click("Dive log")
  wait(200ms)
  tab
}

test "the log names the sway that was enough, and tallies each band" {
  tab = open_log([mixed_dive()])
  expect text_of(tab, ".eyebrow").lower_ascii() == "a first estimate, from one dive"
  expect text_of(tab, "h1") == "You judge well with about 26 cm of sway"
  expect text_of(tab, ".needed h2") == "11 to 30 cm of sway"
  expect tab.texts(css(".band p")) == [
    "1 of 3 good, typically 50% off",
    "2 of 3 good, typically 20% off",
    "3 of 3 good, typically 10% off",
  ]
  expect tab.texts(css(".ranges dd")) == List.filled(3, "Dive more to find out")
}

test "each dot is in its band and column, at the height of its miss" {
  tab = open_log([mixed_dive()])
  var heights = List<Text>()
  for band in ["narrow", "moderate", "wide"] {
    for range in ["near", "middle", "far"] {
      heights.push(tab.attribute(css(".band-{band} .column-{range} circle"), "cy") else "")
    }
  }

  expect heights == ["-10", "50", "-100", "0", "-20", "40", "-5", "20", "-10"]
  expect tab.count(css("circle.good")) == 6
}

test "a call counts under the sway that was used, and not under its rail" {
  tab = open_log([saved_dive(spans, [4, 4, 4, 4, 6, 6, 6, 6, 6])])
  expect text_of(tab, "h1") == "You judge well with about 6 cm of sway"
  expect tab.texts(css(".band p")) == [
    "9 of 9 good, typically 0% off",
    "No calls with this much sway",
    "No calls with this much sway",
  ]
}

test "after three dives, each distance has a finding of its own" {
  tab = open_log([mixed_dive(), mixed_dive(), poor_dive()])
  expect tab.texts(css(".ranges div")) == [
    "Near animals About 10 cm is enough",
    "Middle animals About 30 cm is enough",
    "Far animals About 75 cm is enough",
  ]
}

test "old dives drop out of the findings" {
  tab = open_log(List.filled(4, mixed_dive()) + List.filled(5, poor_dive()))
  expect text_of(tab, ".eyebrow").lower_ascii() == "from your last 5 dives"
  expect text_of(tab, "h1") == "No sway has been enough yet" and tab.count(css(".needed")) == 0
  expect tab.texts(css(".band b")) == List.filled(3, "5 of 15 good")
  expect tab.texts(css(".ranges dd"))[1..] == List.filled(2, "Nothing is enough yet")
}

test "a damaged log doesn't stop the game" {
  tab = open_blank_tab()
  tab.store(:local, "logbook", "\{\"dives\":[{mixed_dive().replace("400", "40")}]}")
  tab.visit("/")
  expect not tab.is_visible("Dive log")
  tab.click("Dive")
  expect text_of(tab, "h1") == "Sighting 1 of 9"
}
