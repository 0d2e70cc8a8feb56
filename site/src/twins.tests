// Plays one sighting twice, changing nothing but the animal's size, and compares what's shown.
import test_tabs { BrowserTab, TestColor, css, wait }
import ./luck { Luck }
import ./pixels { is_amber, is_octopus, stage }
import ./playing { Loaded, fire, open_practice, open_sighting, real_span, resume_after, slide }
import ./samples { dive_after }

with test_tabs

// A coarse grid over the whole canvas, and a fine one over the animal.
const places = List.filled_by(32 * 15, i => (F64(20 + 40 * (i % 32)), F64(18 + 40 * (i / 32))))
  + List.filled_by(38 * 32, i => (F64(455 + 10 * (i % 38)), F64(155 + 10 * (i / 38))))

data Snapshot { words: Text, markup: List<Text>, colors: List<TestColor> }
data Shown { waiting: Snapshot, looking: Snapshot, sizing: Snapshot }

const attributes: List<Text> = [
  "class", "style", "title", "hidden", "aria-label", "aria-description", "aria-valuetext", "value",
  "d", "transform", "fill", "stroke", "opacity",
]

// Those attributes of an element and of all that's inside it, whether or not they show.
fn markup_of(tab: BrowserTab, selector: Str) -> List<Text> {
  var found = attributes.filter_map(name => {
    tab.attribute(css(selector), name).map(value => "{selector}: {name}={value}")
  })

  for i in 1..=tab.count(css("{selector} > *")) {
    found += markup_of(tab, "{selector} > :nth-child({i})")
  }

  found
}

fn snapshot(tab: BrowserTab) -> Snapshot {
  Snapshot {
    words: "{tab.title()} | {tab.name_of(stage())} | {tab.screen()}",
    markup: markup_of(tab, "main"),
    colors: places.map(((x, y)) => tab.color_at(stage(), x, y)),
  }
}

// The fourth sighting has the first of these two sizes, and the sixth has the other.
fn shown_with(span: Int, other_span: Int) -> Shown {
  sizes = [100, 200, 400, span, 150, other_span, 80, 250, 300]
  tab = open_sighting(dive_after(3, sizes: sizes), 4)
  wait(800ms)
  waiting = snapshot(tab)

  // The camera goes out and back, so that the clock is running but nothing has shifted.
  slide(tab, 4)
  slide(tab, -4)
  wait(2s)
  looking = snapshot(tab)

  wait(2400ms)
  sizing = snapshot(tab)
  tab.close()
  Shown { waiting, looking, sizing }
}

fn differences(one: Snapshot, other: Snapshot) -> List<(F64, F64)> {
  List
    .filled_by(places.size, i => i)
    .filter(i => one.colors[i] != other.colors[i])
    .map(i => places[i])
}

test "the smallest and the largest animal look just the same, unless the camera shifts them" {
  set_time_limit(3m)
  (small, large) = (shown_with(50, 600), shown_with(600, 50))

  expect small.waiting.words.contains("The clock starts when you do.")
  expect small.waiting.words == large.waiting.words
  expect small.waiting.markup == large.waiting.markup
  expect differences(small.waiting, large.waiting) == []

  expect small.looking.words.contains("The more it shifts")
  expect small.looking.markup.any(it => it.contains("style=width"))
  expect small.looking.words == large.looking.words
  expect small.looking.markup == large.looking.markup
  expect differences(small.looking, large.looking) == []

  expect small.sizing.words.contains("How big was it?")
  expect small.sizing == large.sizing

  // The grid does meet the animal, and is fine enough to see its arms move.
  for shot in [small.waiting, small.looking, small.sizing] {
    expect shot.colors.count(is_octopus) > 100
  }

  moved = List.filled_by(places.size, i => {
    is_octopus(small.waiting.colors[i]) != is_octopus(small.looking.colors[i])
  })

  expect moved.count(it => it) > 40
}

// A search found these two seeds. Under Any they first deal a 50 cm and a 6 m animal, with the same
// looks.
const twin_seeds: List<Int> = [38_011_100, 42_638_484]

// What practice shows with the slider at this notch, and the size that it turns out to be.
fn shown_in_practice(is_ghost_on: Bool, notch: Int) -> (Snapshot, F64) {
  tab = open_practice()
  if not is_ghost_on { tab.click("Ghost") }
  tab.type("Its size", "{notch}")
  wait(200ms)
  shot = snapshot(tab)
  fire(tab)
  span = real_span(tab)
  tab.close()
  (shot, span)
}

test "in practice too, the smallest and the largest animal look the same until the camera moves"
    with Luck = Loaded { seeds: twin_seeds } {
  set_time_limit(5m)
  (is_ghost_on, notch) = (each(true, false), each(49, 0, 100))
  (small, small_span) = shown_in_practice(is_ghost_on, notch)
  (large, large_span) = shown_in_practice(is_ghost_on, notch)
  expect (small_span, large_span) == (50.0, 600.0)
  expect small.words == large.words and small.markup == large.markup
  expect differences(small, large) == []
  expect small.colors.count(is_octopus) > 100 and small.colors.any(is_amber) == is_ghost_on
}

// With reduced motion the clock stands still, so the two can be compared at any time.
test "practice looks the same whatever dive is unfinished, and is still with reduced motion"
    with Luck = Loaded { seeds: [10] } {
  set_time_limit(3m)
  var shots = List<Snapshot>()
  for answers in [3, 8] {
    tab = resume_after(answers, is_calm: true)
    tab.click("Leave")
    tab.click("Practice")
    wait(answers * 200ms)
    shots.push(snapshot(tab))
    tab.close()
  }

  expect shots[0].words == shots[1].words and shots[0].markup == shots[1].markup
  expect differences(shots[0], shots[1]) == []
}
