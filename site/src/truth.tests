import test_tabs { BrowserTab, TestColor, css, wait }
import ./pixels {
  Extent, animal_width, edge, extent_around, is_amber, is_diver, is_green, mantle_height, mantle_y,
  octopus_along, stage,
}
import ./playing {
  centimeters, fire, hold, open_dive, open_dive_of, rail_length, real_span, resume_after, slide,
  sway, text_of,
}

with test_tabs

// In the tests' window, the canvas is 1280 by 596.
const ruler_y = 133.0
const guess_bar_y = 116.0

fn mantle(tab: BrowserTab) -> Extent { octopus_along(tab, mantle_y, from: 240.0) }

// Finds the dot on one side a pixel at a time, since a longer stride could land on the other dot.
fn dot_x(tab: BrowserTab, side: F64) -> F64 {
  var near_edge = 640.0 + 0.5 * side
  while not is_green(tab.color_at(stage(), near_edge, mantle_y)) { near_edge += side }
  var far_edge = near_edge
  while is_green(tab.color_at(stage(), far_edge + side, mantle_y)) { far_edge += side }
  (near_edge + far_edge) / 2.0
}

fn measure_each_sighting(tab: BrowserTab) {
  var distances = List<F64>()
  for number in 1..=9 {
    expect text_of(tab, "h1") == "Sighting {number} of 9"
    at_first = mantle(tab)
    expect at_first.middle().is_near(640.0, 1.5) and 106.0 <= at_first.width() <= 114.0

    reach = F64(rail_length(tab)) / 2.0
    slide(tab, 50)
    shift = 640.0 - mantle(tab).middle()
    wait(5200ms)
    fire(tab)

    span = real_span(tab)
    expect shift.is_near(animal_width * reach / span, 1.5)
    expect (dot_x(tab, 1.0) - dot_x(tab, -1.0)).is_near(animal_width * 10.0 / span, 1.5)
    distances.push(centimeters(text_of(tab, "g.real").replace(" away", "")))
    expect distances.last() == 3.0 * span
    tab.click(if number < 9 { "Next sighting" } else { "Surface" })
    wait(200ms)
  }

  expect distances.count(it => it < 350.0) == 3 and distances.count(it => it >= 800.0) == 3
}

test "through a whole dive, what the eye sees agrees with what the lasers say" {
  set_time_limit(3m)
  measure_each_sighting(open_dive())
}

// At this dive's first sighting, a pale speck is just inside the mantle's left edge.
test "the eye and the lasers still agree when a speck is in front of the mantle" {
  set_time_limit(3m)
  measure_each_sighting(open_dive_of(574))
}

test "the animal stays where it is while the camera does" {
  tab = open_dive()
  slide(tab, 4)
  at_first = mantle(tab).middle()
  for _ in 0..4 {
    wait(1s)
    expect mantle(tab).middle().is_near(at_first, 1.0)
  }
}

test "the animal keeps its height and its size through a look, wherever the camera goes" {
  set_time_limit(2m)

  // These are the smallest and the largest animal of the dive.
  tab = resume_after(each(3, 5))
  tab.key_down("left")
  for moment in 0..14 {
    if moment == 7 {
      tab.key_up("left")
      tab.key_down("right")
    }

    wait(400ms)
    across = mantle(tab)
    expect 106.0 <= across.width() <= 114.0
    expect mantle_height(tab, across, mantle_y).is_near(mantle_y, 1.5)
  }

  expect text_of(tab, ".dials dd") == "30 cm|0.4 s"
}

test "on a phone's dense screen, the animal's place, its shift and the dots are still to scale" {
  tab = resume_after(3)
  tab.resize(390, 800, pixel_ratio: 3.0)
  wait(200ms)
  canvas = tab.bounding_box(stage())

  // This animal is 50 cm across, and a phone shows it at 0.48 of its width.
  scale = 0.48 * 390.0 / 50.0
  y = canvas.height / 2.0 - 10.0 * scale
  at_first = octopus_along(tab, y)
  expect at_first.middle().is_near(195.0, 1.5) and at_first.width().is_near(15.0 * scale, 2.5)
  expect mantle_height(tab, at_first, y).is_near(y, 1.5)

  // The console's words change at the first move, which mustn't move the canvas.
  hold(tab, "right", 2s)
  expect tab.bounding_box(stage()) == canvas
  expect octopus_along(tab, y).middle().is_near(195.0 - 15.0 * scale, 1.5)

  wait(4400ms)
  fire(tab)
  for x in [195.0 - 5.0 * scale, 195.0 + 5.0 * scale] {
    expect extent_around(tab, x, y, is_green).middle().is_near(x, 1.5)
    expect is_green(tab.color_at(stage(), x, y))
  }
}

test "the verdict, the rulers and the plan all compare the guess with the real size" {
  tab = resume_after(0)
  sway(tab, 10)
  tab.type("Its size", "25")
  fire(tab)
  wait(2s)
  expect text_of(tab, ".truth h2") == "Good call"
  expect tab.texts(css(".truth p")) == [
    "It's 1 m across. You said 80 cm, which is 20% too small.",
    "Your 10 cm of sway shifted it 10% of its width. At 80 cm, it would have shifted 13%.",
  ]
  expect tab.name_of(css(".pips li:first-child")) == "Good call"

  expect extent_around(tab, 640.0, ruler_y - 1.0, is_green).width().is_near(animal_width, 2.0)
  guess_bar = extent_around(tab, 640.0, guess_bar_y, is_amber)
  expect guess_bar.width().is_near(animal_width * 80.0 / 100.0, 2.0)

  // The diver's tank is 56 cm long, and its middle is 60 cm behind her mask and 17 cm above it.
  scale = animal_width / 100.0
  (tank_x, tank_y) = (640.0 - 0.55 * animal_width - 60.0 * scale, 298.0 - 16.0 * scale)
  expect (tank_x - edge(tab, tank_x, tank_y, -1.0, is_diver)).is_near(28.0 * scale, 6.0)

  (mask_x, mask_y) = (640.0 - 0.55 * animal_width, 298.0 - 9.5 * scale)
  expect tab.color_at(stage(), mask_x - 5.0 * scale, mask_y)
    == TestColor { r: 143, g: 208, b: 240, a: 255 }

  // The ruler's stripes are as long as the gap between the dots.
  stripes =
    List.filled_by(10, i => tab.color_at(stage(), 640.0 + (10.0 * F64(i) - 45.0) * scale, 136.0))
  expect stripes.map(is_green) == List.filled_by(10, i => i % 2 == 0)

  expect text_of(tab, ".from-above text") == "From above|You: 2.4 m away|3 m away"
  (guessed, real) = (tab.bounding_box(css("g.guessed path")), tab.bounding_box(css("g.real path")))
  nose = tab.bounding_box(css(".wedge")).x
  expect ((guessed.x - nose) / (real.x - nose)).is_near(80.0 / 100.0, 0.01)
}

test "swaying after the truth keeps the dots on the body" {
  tab = open_dive()
  sway(tab, 10)
  fire(tab)
  slide(tab, 20)
  left_dot = 640.0 - animal_width * 25.0 / real_span(tab)
  expect is_green(tab.color_at(stage(), left_dot, mantle_y))
  expect mantle(tab).left < left_dot - 20.0
}

test "a double click or a second Enter gives one answer, and doesn't skip the truth" {
  tab = open_dive()
  sway(tab, 10)
  tab.double_click("Fire the lasers")
  tab.press("enter")
  expect text_of(tab, ".truth h2") == "Measuring…"
  wait(1s)
  expect text_of(tab, "h1") == "Sighting 1 of 9" and tab.is_focused("Next sighting")
  tab.double_click("Next sighting")
  expect text_of(tab, "h1") == "Sighting 2 of 9" and text_of(tab, ".dials dd") == "0 cm|6.0 s"
}
