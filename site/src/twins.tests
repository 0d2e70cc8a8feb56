// Plays one sighting twice, changing nothing but the animal's size, and compares what's shown.
import test_tabs { BrowserTab, TestColor, css, wait }
import ./pixels { is_octopus, stage }
import ./playing { resume, saved_dive, slide }

with test_tabs

// A coarse grid over the whole canvas, and a fine one over the animal.
const places = List.filled_by(32 * 15, i => (F64(20 + 40 * (i % 32)), F64(18 + 40 * (i / 32))))
  + List.filled_by(38 * 32, i => (F64(455 + 10 * (i % 38)), F64(155 + 10 * (i / 38))))

data Snapshot { words: Text, markup: List<Text>, colors: List<TestColor> }
data Shown { waiting: Snapshot, looking: Snapshot, sizing: Snapshot }

const attributes: List<Text> = [
  "class", "style", "title", "hidden", "aria-label", "aria-description", "aria-valuetext", "value",
  "d", "transform", "fill", "stroke", "opacity",
]

// Those attributes of an element and of all that's inside it, whether or not they show.
fn markup_of(tab: BrowserTab, selector: Str) -> List<Text> {
  var found = attributes.filter_map(name => {
    tab.attribute(css(selector), name).map(value => "{selector}: {name}={value}")
  })

  for i in 1..=tab.count(css("{selector} > *")) {
    found += markup_of(tab, "{selector} > :nth-child({i})")
  }

  found
}

fn snapshot(tab: BrowserTab) -> Snapshot {
  Snapshot {
    words: "{tab.title()} | {tab.name_of(stage())} | {tab.screen()}",
    markup: markup_of(tab, "main"),
    colors: places.map(((x, y)) => tab.color_at(stage(), x, y)),
  }
}

// The fourth sighting has the first of these two sizes, and the sixth has the other.
fn shown_with(span: Int, other_span: Int) -> Shown {
  sizes = [100, 200, 400, span, 150, other_span, 80, 250, 300]
  tab = resume(saved_dive(sizes[..3], [10, 10, 10], sizes: sizes), 4)
  wait(800ms)
  waiting = snapshot(tab)

  // The camera goes out and back, so that the clock is running but nothing has shifted.
  slide(tab, 4)
  slide(tab, -4)
  wait(2s)
  looking = snapshot(tab)

  wait(2400ms)
  sizing = snapshot(tab)
  tab.close()
  Shown { waiting, looking, sizing }
}

fn differences(one: Snapshot, other: Snapshot) -> List<(F64, F64)> {
  List
    .filled_by(places.size, i => i)
    .filter(i => one.colors[i] != other.colors[i])
    .map(i => places[i])
}

test "the smallest and the largest animal look just the same, unless the camera shifts them" {
  set_time_limit(3m)
  (small, large) = (shown_with(50, 600), shown_with(600, 50))

  expect small.waiting.words.contains("The clock starts when you do.")
  expect small.waiting.words == large.waiting.words
  expect small.waiting.markup == large.waiting.markup
  expect differences(small.waiting, large.waiting) == []

  expect small.looking.words.contains("The more it shifts")
  expect small.looking.markup.any(it => it.contains("style=width"))
  expect small.looking.words == large.looking.words
  expect small.looking.markup == large.looking.markup
  expect differences(small.looking, large.looking) == []

  expect small.sizing.words.contains("How big was it?")
  expect small.sizing == large.sizing

  // The grid does meet the animal, and is fine enough to see its arms move.
  for shot in [small.waiting, small.looking, small.sizing] {
    expect shot.colors.count(is_octopus) > 100
  }

  moved = List.filled_by(places.size, i => {
    is_octopus(small.waiting.colors[i]) != is_octopus(small.looking.colors[i])
  })

  expect moved.count(it => it) > 40
}
