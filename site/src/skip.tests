import json { Json }
import test_tabs { BrowserTab, TestColor, css, wait }
import ./pixels { is_amber, is_green, is_octopus, stage }
import ./playing {
  calm, fire, leave_and_resume, look_left, open_dive, open_practice, real_span, reload,
  reload_and_resume, resume_after, saved_dive, slide, spans, sway, text_of,
}
import ./rules/animal { Animal }
import ./rules/dive { Dive }

with test_tabs

// The button's words, which are empty if it isn't there.
fn offer(tab: BrowserTab) -> Text {
  tab.texts(css("button")).filter(it => it.starts_with("Skip")).join("|")
}

fn skip(tab: BrowserTab) {
  tab.click(offer(tab))
  wait(200ms)
}

fn is_waiting(tab: BrowserTab) -> Bool {
  text_of(tab, ".dials dd") == "0 cm|6.0 s" and offer(tab) == ""
}

data Saved is Json { dive: Dive }

fn saved_animal(tab: BrowserTab) -> Animal {
  saved = json.decode<Saved>(tab.stored(:session, "bookmark") else "")
  saved.dive.next_sighting()?.animal else panic("the dive is over")
}

// A grid over the animal, and over where its dots and rulers would be.
fn water(tab: BrowserTab) -> List<TestColor> {
  List.filled_by(400, i => tab.color_at(stage(), F64(450 + 20 * (i % 20)), F64(90 + 20 * (i / 20))))
}

test "\"Skip\" is offered from the first move until the lasers are fired" {
  set_time_limit(2m)
  tab = open_dive()
  wait(2s)
  expect offer(tab) == ""
  slide(tab, 1)
  expect text_of(tab, ".sway") == "1 cm" and offer(tab) == "Skip (2 left)"
  wait(5200ms)
  expect tab.is_visible("How big was it?") and offer(tab) == "Skip (2 left)"
  tab.click("Fire the lasers")
  expect offer(tab) == ""
  wait(800ms)
  expect offer(tab) == ""
  tab.click("Next sighting")
  expect text_of(tab, "h1") == "Sighting 2 of 9" and is_waiting(tab)
  slide(tab, 1)
  expect offer(tab) == "Skip (2 left)"
}

fn marks(tab: BrowserTab) -> List<Text?> {
  List.filled_by(9, i => tab.attribute(css(".pips li:nth-child({i + 1})"), "aria-label"))
}

test "a skip measures nothing, and brings another animal under the same number" {
  set_time_limit(2m)
  tab = resume_after(1)
  calm(tab)
  tab.click("Resume at sighting 2")
  sway(tab, 10)
  tab.type("Its size", "0")
  fire(tab)
  tab.click("Next sighting")
  wait(200ms)
  (first_seen, first_marks) = (water(tab), marks(tab))
  expect first_marks[..3] == [some("Spot on"), some("It fooled you"), some("To come")]
  sway(tab, 10)
  tab.type("Its size", "60")
  expect text_of(tab, ".guess p") == "2.5 m across"

  tab.click("Skip (2 left)")
  always(() => tab.count(css(".truth, dialog[open]")) == 0 and is_waiting(tab), () => wait(7s))
  expect text_of(tab, "h1") == "Sighting 3 of 9" and marks(tab) == first_marks
  expect text_of(tab, ".look h2") == "Short rail: 10 cm"
  expect tab.attribute(css(".camera"), "transform") == "translate(0 0)"
  seen = water(tab)
  expect seen.any(is_octopus) and not seen.any(it => is_amber(it) or is_green(it))
  expect seen.filter(is_octopus) != first_seen.filter(is_octopus)

  animal = saved_animal(tab)
  sway(tab, 4)
  expect text_of(tab, ".guess p") == "1.7 m across" and offer(tab) == "Skip (1 left)"
  expect tab.has_text(css(".sizing"), "You swayed 4 cm.")
  fire(tab)
  expect real_span(tab) == F64(animal.span) and animal.looks != 2
}

test "a double click uses one skip, the second is the last, and the next dive has two" {
  set_time_limit(3m)
  tab = open_dive()
  slide(tab, 4)
  wait(1s)
  tab.double_click("Skip (2 left)")
  wait(1s)
  expect is_waiting(tab)
  slide(tab, 4)
  expect offer(tab) == "Skip (1 left)"
  skip(tab)
  for number in 1..=9 {
    expect text_of(tab, "h1") == "Sighting {number} of 9"
    slide(tab, 4)
    expect offer(tab) == ""
    if number % 4 == 1 { reload_and_resume(tab, number) } else { leave_and_resume(tab, number) }
    expect offer(tab) == ""
    fire(tab)
    tab.click(if number < 9 { "Next sighting" } else { "Surface" })
  }

  tab.click("Dive again")
  slide(tab, 4)
  expect offer(tab) == "Skip (2 left)"
}

test "leaving or reloading neither undoes a skip nor gives it back" {
  set_time_limit(2m)
  (is_reloaded, is_at_guess) = (each(false, true), each(false, true))
  tab = resume_after(2)
  calm(tab)
  tab.click("Resume at sighting 3")
  slide(tab, 3)
  if is_at_guess {
    wait(5200ms)
    tab.type("Its size", "60")
  }

  skip(tab)
  seen = water(tab)
  if is_reloaded { reload_and_resume(tab, 3) } else { leave_and_resume(tab, 3) }
  expect is_waiting(tab) and water(tab) == seen
  slide(tab, 5)
  slide(tab, -10)
  if is_reloaded { reload_and_resume(tab, 3) } else { leave_and_resume(tab, 3) }
  expect tab.has_text(css(".sizing"), "You swayed 10 cm.") and offer(tab) == "Skip (1 left)"
  expect text_of(tab, ".guess p") == "1.7 m across"
}

test "when nothing can be saved, leaving still doesn't give a skip back" {
  tab = resume_after(2)
  tab.set_storage_full(true)
  slide(tab, 3)
  skip(tab)
  leave_and_resume(tab, 3)
  expect is_waiting(tab)
  slide(tab, 3)
  expect offer(tab) == "Skip (1 left)"
}

test "a dive that was left at a guess before there were skips resumes there, with two" {
  tab = resume_after(0)
  dive = saved_dive(spans[..6], List.filled(6, 10))
  tab.store(:session, "bookmark", "\{\"dive\":{dive},\"sway\":23,\"notch\":70}")
  reload_and_resume(tab, 7)
  expect tab.has_text(css(".sizing"), "You swayed 23 cm.") and offer(tab) == "Skip (2 left)"
  expect text_of(tab, ".guess p") == "3.5 m across"
}

test "starting over brings two skips again" {
  tab = open_dive()
  slide(tab, 3)
  skip(tab)
  tab.click("Leave")
  tab.click("Start over")
  tab.click("Discard")
  slide(tab, 3)
  expect offer(tab) == "Skip (2 left)"
}

test "practice has no \"Skip\"" {
  tab = open_practice()
  slide(tab, 10)
  expect text_of(tab, ".sway") == "10 cm" and offer(tab) == ""
}

test "Tab reaches \"Skip\", Enter on it skips without firing, and the arrows then steer" {
  set_time_limit(2m)
  is_at_guess = each(false, true)
  tab = resume_after(6)
  tab.resize(390, 800)
  for button in ["Skip (2 left)", "Skip (1 left)"] {
    tab.key_down("left")
    wait(400ms)
    tab.key_up("left")
    expect text_of(tab, ".sway") != "0 cm"
    if is_at_guess {
      wait(6s)
      expect tab.is_focused("Its size")
      tab.press("tab")
    }

    tab.press("tab")
    expect tab.is_focused(button)
    tab.press("enter")
    wait(1s)
    expect is_waiting(tab) and text_of(tab, "h1") == "Sighting 7 of 9"
    expect tab.is_focused(css(".look"))
  }

  look_left(tab)
  expect tab.has_text(css(".sizing"), "You swayed 40 cm.")
  tab.press("enter")
  expect tab.is_visible("Measuring…")
}

test "\"Skip\" keeps the focus as the look ends, so a late Enter doesn't fire" {
  set_time_limit(2m)
  is_skipped = each(true, false)
  tab = resume_after(6)
  slide(tab, 4)
  tab.focus("Skip (2 left)")
  wait(5200ms)
  expect tab.is_visible("How big was it?") and tab.is_focused("Skip (2 left)")
  tab.press("shift+tab")
  expect tab.is_focused("Fire the lasers")
  if is_skipped { tab.press("tab") }
  tab.press("enter")
  wait(800ms)
  if not is_skipped { tab.click("Next sighting") }
  expect is_waiting(tab) and tab.is_visible("Sighting 7 of 9") == is_skipped

  // The slider has the focus again at the next guess.
  look_left(tab)
  expect tab.is_focused("Its size")
  tab.press("enter")
  expect tab.is_visible("Measuring…")
}

test "a click on \"Skip\" that begins in the look and ends at the guess skips" {
  tab = resume_after(6)
  slide(tab, 4)
  tab.point_at("Skip (2 left)", 50.0, 15.0)
  tab.pointer_down()
  wait(5200ms)
  expect tab.is_visible("How big was it?")
  tab.pointer_up()
  expect is_waiting(tab)
}

test "a key that's held through a skip doesn't start the clock, until it's pressed again" {
  set_time_limit(2m)
  is_on_slider = each(false, true)
  tab = resume_after(6)
  if is_on_slider { sway(tab, 4) }
  tab.key_down("right")
  wait(400ms)
  skip(tab)
  for _ in 0..3 {
    tab.key_repeat("right")
    wait(200ms)
  }

  expect is_waiting(tab)
  tab.key_up("right")
  tab.key_down("right")
  wait(2s)
  expect text_of(tab, ".sway") == "40 cm"
}

test "nor does a drag that's under way" {
  tab = resume_after(6)
  tab.point_at(stage(), 600.0, 100.0)
  tab.pointer_down()
  tab.point_at(stage(), 640.0, 100.0)
  wait(400ms)
  tab.press_in("Skip (2 left)", "enter")
  tab.point_at(stage(), 900.0, 100.0)
  wait(1s)
  tab.pointer_up()
  expect is_waiting(tab)
  slide(tab, 7)
  expect text_of(tab, ".sway") == "7 cm"
}
