import test_tabs { BrowserTab, TestColor, css, wait }
import ./pixels { is_amber, is_green, is_octopus, stage }
import ./playing {
  centimeters, fire, hold, is_waiting, leave_and_resume, listed, look_left, nearest_notch,
  open_dive, open_practice, real_span, reload_and_open_log, reload_and_resume, resume_after, skip,
  skip_label, slide, start_over, sway, text_of, unfinished_dive,
}

with test_tabs

// A grid over the animal, and over where its dots and rulers would be.
fn water(tab: BrowserTab) -> List<TestColor> {
  List.filled_by(400, i => tab.color_at(stage(), F64(450 + 20 * (i % 20)), F64(90 + 20 * (i / 20))))
}

test "\"Skip\" is offered from the first move until the lasers are fired" {
  set_time_limit(2m)
  tab = open_dive()
  wait(2s)
  expect skip_label(tab) == ""
  slide(tab, 1)
  expect text_of(tab, ".sway") == "1 cm" and skip_label(tab) == "Skip (2 left)"
  wait(5200ms)
  expect tab.is_visible("How big was it?") and skip_label(tab) == "Skip (2 left)"
  tab.click("Fire the lasers")
  expect skip_label(tab) == ""
  wait(800ms)
  expect skip_label(tab) == ""
  tab.click("Next sighting")
  expect text_of(tab, "h1") == "Sighting 2 of 9" and is_waiting(tab)
  slide(tab, 1)
  expect skip_label(tab) == "Skip (2 left)"
}

fn marks(tab: BrowserTab) -> List<Text?> {
  List.filled_by(9, i => tab.attribute(css(".pips li:nth-child({i + 1})"), "aria-label"))
}

test "a skip measures nothing, and brings another animal under the same number" {
  set_time_limit(2m)
  tab = resume_after(1, is_calm: true)
  sway(tab, 10)
  tab.type("Its size", "0")
  fire(tab)
  tab.click("Next sighting")
  wait(200ms)
  (first_seen, first_marks) = (water(tab), marks(tab))
  expect first_marks[..3] == [some("Spot on"), some("It fooled you"), some("To come")]
  sway(tab, 10)
  tab.type("Its size", "60")
  expect text_of(tab, ".guess p") == "2.5 m across"

  tab.click("Skip (2 left)")
  always(() => tab.count(css(".truth, dialog[open]")) == 0 and is_waiting(tab), () => wait(7s))
  expect text_of(tab, "h1") == "Sighting 3 of 9" and marks(tab) == first_marks
  expect text_of(tab, ".look h2") == "Short rail: 10 cm"
  expect tab.attribute(css(".camera"), "transform") == "translate(0 0)"
  seen = water(tab)
  expect seen.any(is_octopus) and not seen.any(it => is_amber(it) or is_green(it))
  expect seen.filter(is_octopus) != first_seen.filter(is_octopus)

  animal = unfinished_dive(tab).sightings[2].animal
  sway(tab, 4)
  expect text_of(tab, ".guess p") == "1.7 m across" and skip_label(tab) == "Skip (1 left)"
  expect tab.has_text(css(".sizing"), "You swayed 4 cm.")
  fire(tab)
  expect real_span(tab) == F64(animal.span) and animal.looks != 2
}

test "a double click uses one skip, the second is the last, and the next dive has two" {
  set_time_limit(3m)
  tab = open_dive()
  slide(tab, 4)
  wait(1s)
  tab.double_click("Skip (2 left)")
  wait(1s)
  expect is_waiting(tab)
  slide(tab, 4)
  expect skip_label(tab) == "Skip (1 left)"
  skip(tab)
  for number in 1..=9 {
    expect text_of(tab, "h1") == "Sighting {number} of 9"
    slide(tab, 4)
    expect skip_label(tab) == ""
    if number % 4 == 1 { reload_and_resume(tab, number) } else { leave_and_resume(tab, number) }
    expect skip_label(tab) == ""
    fire(tab)
    tab.click(if number < 9 { "Next sighting" } else { "Surface" })
  }

  expect text_of(tab, ".skipped") == "2 sightings skipped" and tab.count(css("tbody tr")) == 9
  tab.click("Dive again")
  slide(tab, 4)
  expect skip_label(tab) == "Skip (2 left)"
}

test "leaving or reloading neither undoes a skip nor gives it back" {
  set_time_limit(2m)
  (is_reloaded, is_at_guess) = (each(false, true), each(false, true))
  tab = resume_after(2, is_calm: true)
  slide(tab, 3)
  if is_at_guess {
    wait(5200ms)
    tab.type("Its size", "60")
  }

  skip(tab)
  seen = water(tab)
  if is_reloaded { reload_and_resume(tab, 3) } else { leave_and_resume(tab, 3) }
  expect is_waiting(tab) and water(tab) == seen
  slide(tab, 5)
  slide(tab, -10)
  if is_reloaded { reload_and_resume(tab, 3) } else { leave_and_resume(tab, 3) }
  expect tab.has_text(css(".sizing"), "You swayed 10 cm.") and skip_label(tab) == "Skip (1 left)"
  expect text_of(tab, ".guess p") == "1.7 m across"
}

test "when nothing can be saved, leaving still doesn't give a skip back" {
  tab = resume_after(2)
  tab.set_storage_full(true)
  slide(tab, 3)
  skip(tab)
  leave_and_resume(tab, 3)
  expect is_waiting(tab)
  slide(tab, 3)
  expect skip_label(tab) == "Skip (1 left)"
}

test "starting over brings two skips again" {
  tab = open_dive()
  slide(tab, 3)
  skip(tab)
  tab.click("Leave")
  start_over(tab)
  slide(tab, 3)
  expect skip_label(tab) == "Skip (2 left)"
}

test "practice has no \"Skip\"" {
  tab = open_practice()
  slide(tab, 10)
  expect text_of(tab, ".sway") == "10 cm" and skip_label(tab) == ""
}

test "Tab reaches \"Skip\", Enter on it skips without firing, and the arrows then steer" {
  set_time_limit(2m)
  is_at_guess = each(false, true)
  tab = resume_after(6)
  tab.resize(390, 800)
  for button in ["Skip (2 left)", "Skip (1 left)"] {
    hold(tab, "left", 400ms)
    expect text_of(tab, ".sway") != "0 cm"
    if is_at_guess {
      wait(6s)
      expect tab.is_focused("Its size")
      tab.press("tab")
    }

    tab.press("tab")
    expect tab.is_focused(button)
    tab.press("enter")
    wait(1s)
    expect is_waiting(tab) and text_of(tab, "h1") == "Sighting 7 of 9"
    expect tab.is_focused(css(".look"))
  }

  look_left(tab)
  expect tab.has_text(css(".sizing"), "You swayed 40 cm.")
  tab.press("enter")
  expect tab.is_visible("Measuring…")
}

test "\"Skip\" keeps the focus as the look ends, so a late Enter doesn't fire" {
  set_time_limit(2m)
  is_skipped = each(true, false)
  tab = resume_after(6)
  slide(tab, 4)
  tab.focus("Skip (2 left)")
  wait(5200ms)
  expect tab.is_visible("How big was it?") and tab.is_focused("Skip (2 left)")
  tab.press("shift+tab")
  expect tab.is_focused("Fire the lasers")
  if is_skipped { tab.press("tab") }
  tab.press("enter")
  wait(800ms)
  if not is_skipped { tab.click("Next sighting") }
  expect is_waiting(tab) and tab.is_visible("Sighting 7 of 9") == is_skipped

  // The slider has the focus again at the next guess.
  look_left(tab)
  expect tab.is_focused("Its size")
  tab.press("enter")
  expect tab.is_visible("Measuring…")
}

test "a click on \"Skip\" that begins in the look and ends at the guess skips" {
  tab = resume_after(6)
  slide(tab, 4)
  tab.point_at("Skip (2 left)", 50.0, 15.0)
  tab.pointer_down()
  wait(5200ms)
  expect tab.is_visible("How big was it?")
  tab.pointer_up()
  expect is_waiting(tab)
}

// Sways 4 cm and makes a good call, and returns the animal's real size.
fn call_well(tab: BrowserTab, number: Int) -> F64 {
  slide(tab, 4)
  leave_and_resume(tab, number)
  span = unfinished_dive(tab).sightings[number - 1].animal.span
  tab.type("Its size", "{nearest_notch(span)}")
  fire(tab)
  measured = real_span(tab)
  tab.click(if number < 9 { "Next sighting" } else { "Surface" })
  measured
}

test "the log counts the chosen dive's skips, and has nothing else of them" {
  set_time_limit(4m)
  tab = open_dive()
  var met: List<F64> = [call_well(tab, 1)]
  slide(tab, 5)
  slide(tab, -10)
  expect text_of(tab, ".sway") == "10 cm"
  skip(tab)
  for number in 2..=9 { met.push(call_well(tab, number)) }
  for _ in 0..2 {
    expect listed(tab) == ["Dive 1: 9 of 9 good"]
    expect tab.is_visible("1 sighting skipped") and tab.texts(css(".band b"))[0] == "9 of 9 good"
    expect tab.texts(css("tbody td:nth-child(3)")) == List.filled(9, "4 cm")
    expect tab.texts(css("tbody td:nth-child(4)")).map(it => centimeters(it)) == met
    for range in ["Near", "Middle", "Far"] {
      expect tab.texts(css("td.distance")).count(it => it.starts_with(range)) == 3
    }

    reload_and_open_log(tab)
  }

  tab.click("Dive again")
  for number in 1..=9 { _ = call_well(tab, number) }
  expect tab.is_visible("From your last 2 dives") and not tab.has_text(css("main"), "skip")
  tab.type("Dive", "Dive 1: 9 of 9 good")
  expect tab.is_visible("1 sighting skipped")
}
