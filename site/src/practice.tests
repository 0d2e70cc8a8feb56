import test_tabs { BrowserTab, css, wait }
import ./luck { Luck }
import ./pixels { cross_mantles, has_shifted }
import ./playing {
  Loaded, fire, hold, measure_in_practice, nearest_notch, open_log, open_practice, real_span,
  reload, resume_after, slide, sway, text_of,
}
import ./rules/animal { Range }
import ./rules/deck { Deck }
import ./samples { leaning_dives, log_of }

// Under Any, this deals animals of 97 cm, 4.84 m, 1.44 m and 2.37 m.
with test_tabs, Luck = Loaded { seeds: [10] }

fn another(tab: BrowserTab) {
  tab.click("Another")
  wait(200ms)
}

test "practice states the rule of thumb, and the ghost follows the slider as the water is dragged" {
  set_time_limit(2m)
  tab = open_practice()
  expect text_of(tab, ".rule")
    == "Size is the slide divided by the shift, in the animal's own widths."
  slide(tab, 40)
  expect text_of(tab, ".guess p") == "1.7 m across" and text_of(tab, ".sway") == "40 cm"
  for (notch, size) in [(49, 170.0), (10, 50.0), (34, 98.0)] {
    tab.type("Its size", "{notch}")
    wait(200ms)
    seen = cross_mantles(tab)
    expect has_shifted(seen.ghost, 40.0 / size) and has_shifted(seen.mantle, 40.0 / 97.0)
    expect seen.dots is none
  }
}

test "firing measures as in a dive, and \"Show me\" sweeps the sway" {
  set_time_limit(2m)
  tab = open_practice()
  slide(tab, 30)
  tab.type("Its size", "55")
  fire(tab)
  expect tab.texts(css(".truth p")) == [
    "It's 97 cm across. You said 2 m, which is 106% too big.",
    "Your 30 cm of sway shifted it 31% of its width. At 2 m, it would have shifted 15%.",
  ]
  expect has_shifted(cross_mantles(tab).dots, 0.0)
  tab.click("Show me")
  wait(1200ms)
  seen = cross_mantles(tab)
  expect has_shifted(seen.dots, 15.0 / 97.0) and has_shifted(seen.ghost, 15.0 / 200.0)

  another(tab)
  wait(2s)
  expect text_of(tab, ".guess p") == "1.7 m across" and text_of(tab, ".sway") == "0 cm"
  expect has_shifted(cross_mantles(tab).mantle, 0.0)
  fire(tab)
  expect real_span(tab) == 484.0 and not tab.is_visible("Show me")
  expect text_of(tab, ".lesson") == "You didn't sway, so nothing showed its size."
}

test "the tally waits for the lasers, and a double click or a second Enter scores nothing more" {
  tab = open_practice()
  tab.type("Its size", "35")
  tab.double_click("Fire the lasers")
  tab.press("enter")
  wait(400ms)
  expect text_of(tab, ".tally") == "0 of 0 good"
  wait(2s)
  expect text_of(tab, ".tally") == "1 of 1 good"

  // On a phone, "Fire the lasers" takes the very place of "Another".
  tab.resize(390, 800)
  tab.double_click("Another")
  wait(1s)
  expect text_of(tab, ".tally") == "1 of 1 good"
  fire(tab)
  for _ in 0..2 { tab.press("enter") }
  wait(1s)
  expect text_of(tab, ".tally") == "1 of 2 good" and tab.is_visible("How big is it?")
}

test "on a phone, rounds can be played by keyboard alone" {
  set_time_limit(2m)
  tab = open_practice()
  tab.resize(390, 800)
  for tally in ["0 of 1 good", "0 of 2 good"] {
    hold(tab, "left", 200ms, repeats: true)
    wait(1s)
    expect text_of(tab, ".sway") == "12 cm" and text_of(tab, ".guess p") == "1.7 m across"

    // The slider takes the arrows, and leaves A and D to steer.
    tab.press("tab")
    hold(tab, "right", 1s, repeats: true)
    wait(1s)
    expect text_of(tab, ".sway") == "12 cm" and text_of(tab, ".guess p") == "1.8 m across"
    hold(tab, "d", 400ms, repeats: true)
    wait(1s)
    expect text_of(tab, ".sway") == "24 cm" and text_of(tab, ".guess p") == "1.8 m across"

    tab.press("enter")
    wait(800ms)
    expect text_of(tab, ".tally") == tally and tab.is_focused("Another")
    tab.press("enter")
    wait(200ms)
  }
}

fn choices(tab: BrowserTab) -> (Text, Text, Bool) {
  (tab.value("Rail"), tab.value("Distance"), tab.is_checked("Ghost"))
}

test "with the switch off, no ghost shows until the lasers land, and the animal stays" {
  set_time_limit(2m)
  tab = open_practice()
  slide(tab, 20)
  tab.click("Ghost")
  wait(200ms)
  expect cross_mantles(tab).ghost is none and text_of(tab, ".sway") == "20 cm"
  tab.click("Fire the lasers")
  wait(400ms)
  expect cross_mantles(tab).ghost is none
  wait(400ms)
  expect cross_mantles(tab).ghost is not none and real_span(tab) == 97.0
  another(tab)
  expect cross_mantles(tab).ghost is none
}

test "a change of rail or distance brings a new animal, and scores nothing" {
  set_time_limit(2m)
  (choice, option, reach) = each(("Rail", "10 cm", 5.0), ("Distance", "Far", 40.0))
  tab = open_practice()
  slide(tab, 20)
  tab.type("Its size", "35")
  tab.type(choice, option)
  wait(200ms)
  expect text_of(tab, ".guess p") == "1.7 m across" and text_of(tab, ".sway") == "0 cm"
  expect has_shifted(cross_mantles(tab).mantle, 0.0) and text_of(tab, ".tally") == "0 of 0 good"

  // The arrows steer, though the choice still has the focus.
  chosen = choices(tab)
  hold(tab, "right", 1s, repeats: true)
  wait(1s)
  expect choices(tab) == chosen
  seen = cross_mantles(tab)
  fire(tab)
  expect real_span(tab) >= 267.0 and has_shifted(seen.mantle, reach / real_span(tab))

  // The rail's stops stay where they are after the lasers.
  slide(tab, -60)
  expect has_shifted(cross_mantles(tab).ghost, -reach / 170.0)
}

test "the choices can be made by keyboard, and keep the focus while a new animal comes" {
  tab = open_practice()
  fire(tab)
  tab.press_in("Distance", "down")
  tab.press("down")
  tab.press("tab")
  tab.press("space")
  tab.press_in("Rail", "up")
  expect choices(tab) == ("medium", "middle", false) and tab.is_visible("How big is it?")
}

test "leaving or reloading forgets the tally and the choices" {
  (tab, is_reloaded) = (open_practice(), each(false, true))
  expect choices(tab) == ("long", "any", true)
  tab.type("Rail", "30 cm")
  tab.type("Distance", "Near")
  tab.click("Ghost")
  fire(tab)
  expect text_of(tab, ".tally") == "0 of 1 good"
  if is_reloaded { reload(tab) } else { tab.click("Leave") }
  tab.click("Practice")
  expect choices(tab) == ("long", "any", true) and text_of(tab, ".tally") == "0 of 0 good"
}

test "practicing a lean has no clock, keeps its tally across choices, and leaves the log as it was" {
  set_time_limit(3m)
  tab = open_log(leaning_dives())
  log = tab.screen()
  tab.click("Practice far animals")
  expect choices(tab) == ("long", "far", true)
  wait(200ms)
  slide(tab, 10)
  wait(1m)
  slide(tab, -30)
  expect text_of(tab, ".sway") == "30 cm"

  var deck = Deck(Range.far, 10)
  for round in 0..4 {
    if round > 0 { another(tab) }
    span = deck.deal().span
    tab.type("Its size", "{if round < 3 { nearest_notch(span) } else { 0 }}")
    fire(tab)
    expect real_span(tab) == F64(span) and 267 <= span <= 600
  }

  expect text_of(tab, ".tally") == "3 of 4 good"
  tab.type("Rail", "10 cm")
  expect text_of(tab, ".guess p") == "1.7 m across" and text_of(tab, ".tally") == "3 of 4 good"
  for (distance, covered) in [(60, "5 cm"), (-60, "10 cm")] {
    slide(tab, distance)
    expect text_of(tab, ".sway") == covered
  }

  tab.type("Distance", "Any")
  nine = measure_in_practice(tab, 9)
  expect nine.count(span => span <= 116.0) == 3 and nine.count(span => span >= 267.0) == 3
  tab.click("Leave")
  expect tab.screen() == log
}

fn all_stored(tab: BrowserTab) -> List<(Text, Text?)> {
  tab.stored_keys(:local).map(key => (key, tab.stored(:local, key)))
    + tab.stored_keys(:session).map(key => (key, tab.stored(:session, key)))
}

test "practice changes neither the log nor an unfinished dive, which resumes as it was left" {
  set_time_limit(3m)
  (tab, is_reloaded) = (resume_after(6), each(true, false))
  tab.store(:local, "logbook", log_of(leaning_dives()[..2]))
  sway(tab, 10)
  tab.type("Its size", "60")
  tab.click("Leave")
  saved = all_stored(tab)
  expect saved.size == 2

  if not is_reloaded { tab.click("Dive log") }
  tab.click("Practice")
  wait(200ms)
  slide(tab, 33)
  tab.type("Its size", "5")
  _ = measure_in_practice(tab, 12)
  expect text_of(tab, ".tally").ends_with(" of 12 good")
  if is_reloaded { reload(tab) } else { tab.click("Leave") }
  expect all_stored(tab) == saved

  tab.click("Resume at sighting 7")
  expect tab.has_text(css(".sizing"), "You swayed 10 cm.")
  expect text_of(tab, ".guess p") == "2.5 m across"
  fire(tab)
  slide(tab, 20)
  expect real_span(tab) == 80.0 and has_shifted(cross_mantles(tab).mantle, 20.0 / 80.0)
}

test "with an empty log, practice saves nothing" {
  set_time_limit(2m)
  tab = open_practice()
  slide(tab, 10)
  _ = measure_in_practice(tab, 9)
  tab.click("Leave")
  expect all_stored(tab) == [] and tab.is_visible("Dive") and not tab.is_visible("Dive log")
}
