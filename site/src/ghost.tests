import test_tabs { BrowserTab, css, wait }
import ./pixels { animal_width, cross_mantles, has_shifted, is_amber, is_green, mantle_y, stage }
import ./playing { fire, open_look_at, slide, sway, text_of }

with test_tabs

// A 1 m animal gets 80 cm of sway, and the guess that's at this notch.
fn measure_a_meter(notch: Int) -> BrowserTab {
  tab = open_look_at(100)
  sway(tab, 80)
  tab.type("Its size", "{notch}")
  fire(tab)
  tab
}

test "in a dive, no ghost shows until the lasers land" {
  set_time_limit(2m)
  tab = open_look_at(100)
  expect cross_mantles(tab).ghost is none
  slide(tab, 40)
  expect cross_mantles(tab).ghost is none
  wait(5200ms)
  expect tab.is_visible("How big was it?") and cross_mantles(tab).ghost is none
  tab.click("Fire the lasers")
  wait(400ms)
  expect tab.is_visible("Measuring…") and cross_mantles(tab).ghost is none
  wait(400ms)
  expect cross_mantles(tab).ghost is not none
}

test "the ghost fits the animal in the middle, and shifts by the slide over the guess" {
  set_time_limit(2m)

  // These guesses are 2 m, 50 cm, 1 m, and the slider's far end, which no animal reaches.
  (notch, share) = each((55, 0.2), (10, 0.8), (35, 0.4), (100, 40.0 / 900.0))
  tab = measure_a_meter(notch)
  for (moved, ghost_share) in [(0.0, 0.0), (0.4, share)] {
    seen = cross_mantles(tab)
    expect has_shifted(seen.ghost, ghost_share)
    expect has_shifted(seen.mantle, moved) and has_shifted(seen.dots, moved)

    // The outline goes around the outside, and is two pixels thick.
    expect ((seen.ghost?.width() else 0.0) - (seen.mantle?.width() else 0.0)).is_near(4.5, 3.0)
    slide(tab, 40)
  }
}

test "the ghost's outline passes under a dot" {
  tab = measure_a_meter(55)

  // This brings the left dot onto the right side of the ghost's mantle.
  slide(tab, -40)
  dot_x = 640.0 + 0.35 * animal_width
  expect [-11.0, 11.0].all(dy => {
    List.filled_by(9, i => tab.color_at(stage(), dot_x + F64(i - 4), mantle_y + dy)).any(is_amber)
  })

  expect List.filled_by(7, i => tab.color_at(stage(), dot_x + F64(i - 3), mantle_y)).all(is_green)
}

test "once the lasers land, the console says how far the sway shifted each of them" {
  tab = open_look_at(100)
  sway(tab, 80)
  tab.type("Its size", "55")
  tab.click("Fire the lasers")
  wait(400ms)
  expect not tab.has_text(css(".truth"), "shifted")
  wait(400ms)
  expect text_of(tab, ".lesson")
    == "Your 80 cm of sway shifted it 80% of its width. At 2 m, it would have shifted 40%."
}
