// A sighting has to fit its window, since nobody can scroll while they sway.
import test_tabs { BoundingBox, BrowserTab, css, role, wait }
import ./pixels { is_amber, is_green, is_octopus, stage }
import ./playing {
  fire, hold, look_left, open_log, open_look_at, open_page, open_practice, resume_after, slide,
  sway, text_of,
}
import ./rules/animal { Animal }
import ./samples { leaning_dives, log_of }
import ./scene/frame { Frame }

with test_tabs

test "on a small phone on its side, a look opens with the animal in view" {
  tab = resume_after(5)
  tab.click("Leave")
  tab.resize(568, 320)
  tab.click("Resume at sighting 6")
  wait(200ms)
  canvas = tab.bounding_box(stage())
  expect canvas.y >= 0.0 and canvas.y + canvas.height <= 320.0
}

test "in the smallest window, practice opens with the water and the console in view" {
  tab = open_page()
  tab.resize(320, 256)
  tab.click("Practice")
  wait(200ms)
  window = BoundingBox { x: 0.0, y: 0.0, width: 320.0, height: 256.0 }
  expect tab.bounding_boxes(css("canvas, .console")).all(part => is_inside(part, window))
}

// These are the smallest that are catered for, and both sides of each change of layout.
const widths = [320, 360, 575, 576, 831, 832, 1280]
const heights = [256, 320, 400, 511, 512, 800]

fn is_inside(part: BoundingBox, whole: BoundingBox) -> Bool {
  whole.x - 1.0 <= part.x
    and part.x + part.width <= whole.x + whole.width + 1.0
    and whole.y - 1.0 <= part.y
    and part.y + part.height <= whole.y + whole.height + 1.0
}

// The windows that can't show the water and the whole console together, or that crowd the console.
fn misfits(tab: BrowserTab) -> List<(Int, Int)> {
  var found = List<(Int, Int)>()
  for width in widths {
    for height in heights {
      tab.resize(width, height)
      (canvas, console) = (tab.bounding_box(stage()), tab.bounding_box(css(".console")))
      parts = tab.bounding_boxes(css(".console > :not(.fuse)"))
      fits = canvas.height >= 128.0
        and canvas.height + console.height <= F64(height)
        and parts.all(
          part => is_inside(part, console) and parts.count(it => it.overlaps(part)) == 1
        )
        and tab.bounding_boxes(css(".bar > *")).all(part => not part.overlaps(canvas))
        and not tab.overflows_horizontally(css("html"))
      if not fits { found.push((width, height)) }
    }
  }

  found
}

test "at each step of a sighting, every window shows the water and the console together" {
  set_time_limit(5m)
  tab = resume_after(5)
  expect misfits(tab) == []
  look_left(tab)
  expect misfits(tab) == []
  fire(tab)
  expect misfits(tab) == []
}

// Where "Skip" is in each window, or none if it's off the console or lies on something.
fn places_of_skip(tab: BrowserTab) -> List<BoundingBox?> {
  widths.flat_map(width => heights.map(height => {
    tab.resize(width, height)
    (skip, console) = (tab.bounding_box("Skip (2 left)"), tab.bounding_box(css(".console")))
    others = tab.bounding_boxes(css(".console :is(h2, p, svg, dt, dd, input, button)"))
    is_clear = is_inside(skip, console)
      and others.all(it => not it.overlaps(skip))
      and not tab.overflows_horizontally(css(".skip"))
    if is_clear { some(BoundingBox { ..skip, y: skip.y - console.y }) } else { none }
  }))
}

test "in every window, \"Skip\" covers nothing, and stays where it is when the look ends" {
  set_time_limit(5m)
  tab = resume_after(5)
  water = water_heights(tab)
  hold(tab, "left", 400ms)
  places = places_of_skip(tab)
  expect tab.is_visible(css(".look")) and not places.has(none) and water_heights(tab) == water
  wait(6s)
  expect tab.is_visible(css(".sizing")) and places_of_skip(tab) == places
}

test "a phone shows the water, the slider, \"Fire the lasers\" and \"Skip\" without scrolling" {
  tab = resume_after(5)
  tab.resize(390, 800)
  look_left(tab)
  window = BoundingBox { x: 0.0, y: 0.0, width: 390.0, height: 800.0 }
  parts = [stage(), "Its size", "Fire the lasers", "Skip (2 left)"].map(it => tab.bounding_box(it))
  expect parts.all(part => is_inside(part, window) and parts.count(it => it.overlaps(part)) == 1)
}

test "in practice too, every window shows the water and the console together" {
  set_time_limit(5m)
  tab = open_practice()
  slide(tab, 20)
  expect misfits(tab) == []
  water = water_heights(tab)
  fire(tab)
  expect misfits(tab) == [] and water_heights(tab) == water
}

test "practice shows the water, the rule and all its controls without scrolling" {
  set_time_limit(2m)
  tab = open_practice()
  for (width, height) in [(390, 800), (320, 568), (736, 512), (667, 375), (1280, 800)] {
    tab.resize(width, height)
    window = BoundingBox { x: 0.0, y: 0.0, width: F64(width), height: F64(height) }
    parts = tab.bounding_boxes(css("canvas, .rule, .tally, select, input, button"))
    expect parts.size == 9
    expect parts.all(part => is_inside(part, window) and parts.count(it => it.overlaps(part)) == 1)
  }
}

test "the longest lesson shows in every window from 512 pixels tall, and takes no water away" {
  set_time_limit(5m)
  tab = open_look_at(599)
  sway(tab, 2)
  tab.type("Its size", "54")
  water = water_heights(tab)
  fire(tab)
  expect misfits(tab) == [] and water_heights(tab) == water
  for width in widths {
    tab.resize(width, 512)
    expect tab.has_text(css(".lesson"), "under 1% of its width. At 1.95 m")
  }
}

fn water_heights(tab: BrowserTab) -> List<F64> {
  widths.map(width => {
    tab.resize(width, 512)
    tab.bounding_box(stage()).height
  })
}

test "the opening screen and the log have room for all their buttons, with a dive unfinished" {
  set_time_limit(2m)
  tab = resume_after(5)
  tab.store(:local, "logbook", log_of(leaning_dives()))
  for onward in ["Leave", "Dive log"] {
    tab.click(onward)
    for width in widths {
      tab.resize(width, 800)
      buttons = tab.bounding_boxes(css("button:not(th *)"))
      expect tab.is_visible("Practice") and not tab.overflows_horizontally(css("html"))
      expect buttons.all(button => buttons.count(it => it.overlaps(button)) == 1)
    }
  }
}

test "on a phone with its storage full, a sighting can be played without dismissing the notice" {
  tab = resume_after(5)
  tab.resize(390, 800)
  tab.set_storage_full(true)
  look_left(tab)
  for button in ["Fire the lasers", "Next sighting"] {
    expect tab.has_text(role(:alert), "Your changes couldn't be saved")
    expect not tab.bounding_box(role(:alert)).overlaps(tab.bounding_box(button))
    tab.click(button)
    wait(800ms)
  }

  expect tab.is_visible("Sighting 7 of 9")
}

// The windows in which the notice is cut off, or lies on a console or on any control but its own.
fn obstructed(tab: BrowserTab) -> List<(Int, Int)> {
  var found = List<(Int, Int)>()
  for width in widths {
    for height in heights {
      tab.resize(width, height)
      notice = tab.bounding_box(role(:alert))
      controls = tab.bounding_boxes(css(".console, :is(button, select, input):not([role=alert] *)"))
      window = BoundingBox { x: 0.0, y: 0.0, width: F64(width), height: F64(height) }
      if not is_inside(notice, window) or controls.any(it => it.overlaps(notice)) {
        found.push((width, height))
      }
    }
  }

  found
}

test "on every screen and in every window, a notice shows clear of the controls" {
  set_time_limit(5m)
  tab = resume_after(8)
  canvas = tab.bounding_box(stage())
  tab.set_storage_full(true)
  hold(tab, "left", 400ms)

  // It comes in the middle of a look, so it mustn't move the water.
  expect tab.is_visible(role(:alert)) and tab.bounding_box(stage()) == canvas
  expect obstructed(tab) == []
  wait(6s)
  expect obstructed(tab) == []
  fire(tab)
  expect obstructed(tab) == []
  tab.click("Surface")
  expect obstructed(tab) == []
  tab.click(css(".brand"))
  expect obstructed(tab) == []
  tab.click("Practice")
  expect obstructed(tab) == []
}

// The animal is 1 m across, and the rulers have unrolled.
fn open_truth() -> BrowserTab {
  tab = resume_after(0)
  sway(tab, 10)
  fire(tab)
  wait(1s)
  tab
}

test "on a wide phone on its side, the two dots show, with skin between them" {
  tab = open_truth()
  tab.resize(960, 312)
  wait(200ms)

  // The canvas is 176 pixels high, and a centimeter of the animal covers two.
  for x in [470.0, 490.0] { expect is_green(tab.color_at(stage(), x, 48.0)) }
  expect is_octopus(tab.color_at(stage(), 480.0, 48.0))
}

fn shows_dots_and_rulers_apart(tab: BrowserTab) -> Bool {
  canvas = tab.bounding_box(stage())
  camera = Frame { width: canvas.width, height: canvas.height }.camera_at(0.0)
  width = Animal { span: 100 }.width_seen_by(camera)
  (x, y) = (canvas.width / 2.0, canvas.height / 2.0 - 0.2 * width)

  // This column is left of the mantle, and crosses the ruler and the guess's bar.
  column = List.filled_by(
    (canvas.height / 2.0).to_int_clamped(0, 400),
    i => (2.0 * F64(i), tab.color_at(stage(), x - 0.45 * width, 2.0 * F64(i))),
  )

  // The ghost is amber too, but only the bar reaches past the arms.
  bars = column.filter(((row, color)) => {
    is_green(color) or (is_amber(color) and is_amber(tab.color_at(stage(), x - 0.6 * width, row)))
  })

  // The dots' label reaches 26 pixels above them.
  [-0.05, 0.05].all(side => is_green(tab.color_at(stage(), x + side * width, y)))
    and bars.any(((_, color)) => is_green(color))
    and bars.any(((_, color)) => is_amber(color))
    and bars.all(((row, _)) => row < y - 26.0 or row > y + 8.0)
}

test "every window shows both dots and both rulers, with neither ruler on the dots or their label" {
  set_time_limit(5m)
  tab = open_truth()
  var crowded = List<(Int, Int)>()
  for width in widths {
    for height in heights {
      tab.resize(width, height)
      wait(200ms)
      if not shows_dots_and_rulers_apart(tab) { crowded.push((width, height)) }
    }
  }

  expect crowded == []
}

test "on a phone, the log's title has room above it" {
  tab = open_log(leaning_dives())
  for width in [320, 390, 430] {
    tab.resize(width, 800)
    expect tab.bounding_box(css(".brand")).y >= 14.0
  }
}

// The label is lowest when the guess is too big. The focus ring takes 4 pixels.
test "on a phone, the guess's distance is clear of the ring around \"Next sighting\"" {
  set_time_limit(2m)
  tab = resume_after(6)
  look_left(tab)
  tab.type("Its size", "55")
  fire(tab)
  expect text_of(tab, ".from-above .guessed text") == "You: 6 m away"
  for (width, height) in [(390, 800), (360, 640), (320, 512), (831, 800)] {
    tab.resize(width, height)
    label = tab.bounding_box(css(".from-above .guessed text"))
    expect tab.bounding_box("Next sighting").y - (label.y + label.height) >= 4.0 + 6.0
  }
}
