import test_tabs { BrowserTab, css, wait }
import ./pixels { animal_width, cross_mantles, has_shifted, is_amber, is_green, mantle_y, stage }
import ./playing { fire, hold, look_left, open_look_at, slide, sway, text_of }

with test_tabs

// A 1 m animal gets 80 cm of sway, and the guess that's at this notch.
fn measure_a_meter(notch: Int) -> BrowserTab {
  tab = open_look_at(100)
  sway(tab, 80)
  tab.type("Its size", "{notch}")
  fire(tab)
  tab
}

test "in a dive, no ghost shows until the lasers land" {
  set_time_limit(2m)
  tab = open_look_at(100)
  expect cross_mantles(tab).ghost is none
  slide(tab, 40)
  expect cross_mantles(tab).ghost is none
  wait(5200ms)
  expect tab.is_visible("How big was it?") and cross_mantles(tab).ghost is none
  tab.click("Fire the lasers")
  wait(400ms)
  expect tab.is_visible("Measuring…") and cross_mantles(tab).ghost is none
  wait(400ms)
  expect cross_mantles(tab).ghost is not none
}

test "the ghost fits the animal in the middle, and shifts by the slide over the guess" {
  set_time_limit(2m)

  // These guesses are 2 m, 50 cm, 1 m, and the slider's far end, which no animal reaches.
  (notch, share) = each((55, 0.2), (10, 0.8), (35, 0.4), (100, 40.0 / 900.0))
  tab = measure_a_meter(notch)
  for (moved, ghost_share) in [(0.0, 0.0), (0.4, share)] {
    seen = cross_mantles(tab)
    expect has_shifted(seen.ghost, ghost_share)
    expect has_shifted(seen.mantle, moved) and has_shifted(seen.dots, moved)

    // The outline goes around the outside, and is two pixels thick.
    expect ((seen.ghost?.width() else 0.0) - (seen.mantle?.width() else 0.0)).is_near(4.5, 3.0)
    slide(tab, 40)
  }
}

test "the ghost's outline passes under a dot" {
  tab = measure_a_meter(55)

  // This brings the left dot onto the right side of the ghost's mantle.
  slide(tab, -40)
  dot_x = 640.0 + 0.35 * animal_width
  expect [-11.0, 11.0].all(dy => {
    List.filled_by(9, i => tab.color_at(stage(), dot_x + F64(i - 4), mantle_y + dy)).any(is_amber)
  })

  expect List.filled_by(7, i => tab.color_at(stage(), dot_x + F64(i - 3), mantle_y)).all(is_green)
}

test "once the lasers land, the console says how far the sway shifted each of them" {
  tab = open_look_at(100)
  sway(tab, 80)
  tab.type("Its size", "55")
  tab.click("Fire the lasers")
  wait(400ms)
  expect not tab.has_text(css(".truth"), "shifted")
  wait(400ms)
  expect text_of(tab, ".lesson")
    == "Your 80 cm of sway shifted it 80% of its width. At 2 m, it would have shifted 40%."
}

fn open_after_30_cm(is_calm: Bool = false) -> BrowserTab {
  tab = open_look_at(100, is_calm: is_calm)
  sway(tab, 30)
  fire(tab)
  tab
}

// The animal is 1 m across, so its shift as a percentage is the camera's place in centimeters.
fn is_camera_at(tab: BrowserTab, centimeters: F64) -> Bool {
  has_shifted(cross_mantles(tab).dots, centimeters / 100.0)
}

test "\"Show me\" takes the camera half the sway to each side, and ends in the middle" {
  set_time_limit(2m)
  tab = open_after_30_cm(is_calm: each(false, true))
  tab.click("Show me")
  for (time, place) in [(1200ms, 15.0), (2200ms, -15.0), (1400ms, 0.0), (2s, 0.0)] {
    wait(time)
    expect is_camera_at(tab, place)
  }
}

test "a drag or a key takes over from the sweep" {
  set_time_limit(2m)
  (tab, is_by_key) = (open_after_30_cm(), each(false, true))
  tab.click("Show me")
  wait(1200ms)
  if is_by_key { hold(tab, "right", 200ms) } else { slide(tab, 12) }

  wait(4s)
  expect is_camera_at(tab, 27.0)
}

test "moving on during the sweep begins a look at rest, and the log has the look's own sway" {
  set_time_limit(2m)
  tab = open_after_30_cm()
  slide(tab, 35)
  tab.click("Show me")
  wait(1200ms)
  tab.click("Next sighting")
  wait(2s)
  expect text_of(tab, ".dials dd") == "0 cm|6.0 s" and has_shifted(cross_mantles(tab).mantle, 0.0)
  for onward in ["Next sighting", "Surface"] {
    look_left(tab)
    fire(tab)
    expect has_shifted(cross_mantles(tab).ghost, 0.0)
    tab.click(onward)
  }

  expect tab.texts(css("tbody tr"))[6] == "7 Near, 3 m 30 cm 1 m 1.7 m 70% too big"
}
