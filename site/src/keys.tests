// A held key steers, and has to stop even when the page never hears it come up.
import test_tabs { BrowserTab, css, wait }
import ./pixels { octopus_along }
import ./playing {
  hold, is_waiting, open_dive, open_practice, rail_length, resume_after, skip, sway, text_of,
}
import ./samples { leaning_dives, log_of }

with test_tabs

test "the keys take the camera from stop to stop, and the gauge follows" {
  tab = open_dive()
  length = rail_length(tab)
  for key in ["left", "d"] { hold(tab, key, 2400ms) }

  expect text_of(tab, ".sway") == "{length} cm"
  (camera, stops) = (tab.bounding_box(css(".camera rect")), tab.bounding_box(css(".stops")))
  expect (camera.x + camera.width / 2.0).is_near(stops.x + stops.width, 3.0)
  expect tab.bounding_box(css(".covered")).width.is_near(stops.width, 3.0)
}

test "each of the four keys slides the camera its own way" {
  (key, direction) = each(("left", -1.0), ("a", -1.0), ("right", 1.0), ("d", 1.0))
  tab = resume_after(0)
  tab.key_down(key)
  wait(1s)

  // The short rail's stop is 5 cm away, and the animal is 1 m across and 369.5 pixels wide.
  expect octopus_along(tab, 224.0).middle().is_near(640.0 - direction * 369.5 * 0.05, 1.5)
}

test "opposite keys cancel, Ctrl and Alt don't steer, and two keys are no faster than one" {
  tab = resume_after(6)
  expect rail_length(tab) == 80
  for (held, key) in [("left", "right"), ("ctrl", "right"), ("alt", "d")] {
    tab.key_down(held)
    hold(tab, key, 1s)
    tab.key_up(held)
    expect is_waiting(tab)
  }

  tab.key_down("right")
  hold(tab, "d", 400ms)
  tab.key_up("right")
  wait(1s)
  expect text_of(tab, ".sway") == "24 cm"
}

test "a key that's held past the look leaves the guess alone, and a new press changes it" {
  tab = open_dive()
  tab.key_down("right")
  wait(6400ms)
  for _ in 0..3 { tab.key_repeat("right") }
  tab.key_up("right")
  expect text_of(tab, ".guess p") == "1.7 m across"
  tab.key_down("right")
  tab.key_repeat("right")
  tab.key_up("right")
  expect text_of(tab, ".guess p") == "1.8 m across"
}

test "an arrow that's steering when the slider gets the focus leaves the size alone" {
  tab = open_practice()
  tab.key_down("right")
  tab.focus("Its size")
  tab.key_repeat("right")
  tab.key_up("right")
  expect text_of(tab, ".guess p") == "1.7 m across"
}

test "a key that's held through a skip doesn't start the clock, until it's pressed again" {
  set_time_limit(2m)
  is_on_slider = each(false, true)
  tab = resume_after(6)
  if is_on_slider { sway(tab, 4) }
  tab.key_down("right")
  wait(400ms)
  skip(tab)
  for _ in 0..3 {
    tab.key_repeat("right")
    wait(200ms)
  }

  expect is_waiting(tab)
  tab.key_up("right")
  tab.key_down("right")
  wait(2s)
  expect text_of(tab, ".sway") == "40 cm"
}

test "a key that's let go in another tab doesn't stay held" {
  tab = resume_after(6)
  tab.key_down("right")
  wait(200ms)
  tab.hide()
  tab.show()
  wait(2s)
  expect text_of(tab, ".sway") == "12 cm"
}

test "a key that's still down steers again after another tab, but not after the context menu" {
  (is_away, swayed) = each((true, "40 cm"), (false, "12 cm"))
  tab = resume_after(6)
  tab.key_down("right")
  wait(200ms)
  if is_away {
    tab.hide()
    tab.show()
  } else {
    tab.fire_event(css("h1"), "contextmenu")
  }

  tab.key_repeat("right")
  wait(2s)
  expect text_of(tab, ".sway") == swayed
}

// Chromium's dropdown takes the keys while it's open, so the page never hears this one come up.
fn let_go_in_dropdown(tab: BrowserTab, key: Str, dropdown: Str) {
  tab.click(dropdown)
  tab.key_up(key)
  tab.press("escape")
}

test "a key that's let go in one of practice's menus steers neither practice nor a dive" {
  set_time_limit(2m)
  (key, dropdown) = each(("d", "Rail"), ("left", "Distance"))
  is_resumed = each(true, false)
  tab = if is_resumed { resume_after(6) } else { open_dive() }
  tab.click("Leave")
  tab.click("Practice")
  tab.key_down(key)
  wait(200ms)
  let_go_in_dropdown(tab, key, dropdown)
  tab.type("Rail", "30 cm")
  wait(1s)
  expect text_of(tab, ".sway") == "0 cm"

  tab.click("Leave")
  tab.click(if is_resumed { "Resume at sighting 7" } else { "Dive" })
  wait(2s)
  expect is_waiting(tab)
  middle = tab.bounding_box(css(".camera rect")).x
  tab.key_down("a")
  wait(1s)
  expect tab.bounding_box(css(".camera rect")).x < middle - 10.0
}

// These are the places where a key can come up. A browser may report it only in the first two.
type Hiding =
  | plain_sight
  | question
  | log_dropdown
  | dropdown_by_key(Text)
  | event(name: Text, target: Text)
  | command_key

// It begins and ends on the opening screen. Where the tests' browser would report the release, the
// key is left down, which is all the same to the page.
fn let_go_in(tab: BrowserTab, key: Str, hiding: Hiding) {
  match hiding {
    :plain_sight => tab.key_up(key)
    :question => {
      tab.click("Start over")
      tab.key_up(key)
      tab.click("Cancel")
    }
    :log_dropdown => {
      tab.click("Dive log")
      let_go_in_dropdown(tab, key, "Dive")
      tab.click(css(".brand"))
    }
    :dropdown_by_key(opener) => {
      tab.click("Practice")
      tab.press_in("Rail", opener)
      tab.press("escape")
      tab.click("Leave")
    }
    :event(name, target) => tab.fire_event(css(target), name)
    :command_key => tab.press("meta")
  }
}

test "wherever a key is let go, the next look waits, and the keys still steer" {
  set_time_limit(2m)
  openers = ["space", "enter", "f4", "alt+down", "up"].map(it => Hiding.dropdown_by_key(it))
  events = [
    ("contextmenu", "canvas"), ("contextmenu", "h1"), ("dragstart", "h1"), ("pagehide", "main"),
  ].map(((name, target)) => Hiding.event(name, target))
  hidings = [Hiding.plain_sight, :question, :log_dropdown, :command_key] + openers + events

  tab = resume_after(6)
  tab.resize(390, 400)
  tab.store(:local, "logbook", log_of(leaning_dives()))
  tab.click("Leave")
  tab.key_down("a")
  let_go_in(tab, "a", hidings[each(0..hidings.size)])
  tab.click("Resume at sighting 7")
  wait(400ms)
  expect is_waiting(tab)
  tab.key_down("right")
  wait(2s)
  expect text_of(tab, ".sway") == "40 cm"
}
