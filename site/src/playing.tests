// The steps that page tests share.
import json
import test_tabs { BrowserTab, css, open_blank_tab, wait }
import ./luck { Luck }
import ./pixels { stage }
import ./rules/bookmark { Bookmark }
import ./rules/dive { Dive }
import ./rules/sizing { last_notch, size_at }
import ./samples { bookmark_of, dive_after, dive_with, log_of, saved_dive, spans }

// Every frame has to be painted, so a few make for a quick test.
const frame_rate = 5

// The opening screen, with these texts saved. A calm page has reduced motion, so nothing on its
// canvas changes unless the player changes it.
pub fn open_page(log: Text? = none, bookmark: Text? = none, is_calm: Bool = false) -> BrowserTab {
  tab = open_blank_tab()
  if is_calm { tab.set_reduced_motion(true) }
  if log is not none { tab.store(:local, "logbook", log) }
  if bookmark is not none { tab.store(:session, "bookmark", bookmark) }
  tab.visit("/")
  tab.set_frame_rate(frame_rate)
  tab
}

pub fn open_dive() -> BrowserTab {
  tab = open_page()
  tab.click("Dive")
  wait(200ms)
  tab
}

pub fn text_of(tab: BrowserTab, selector: Str) -> Text { tab.texts(css(selector)).join("|") }

pub fn rail_length(tab: BrowserTab) -> Int {
  match text_of(tab, ".look h2") {
    "Short rail: 10 cm" => 10
    "Medium rail: 30 cm" => 30
    "Long rail: 80 cm" => 80
    else => panic("no rail is shown")
  }
}

// Drags the water and waits for the camera. In the tests' window, a centimeter is 8 pixels.
pub fn slide(tab: BrowserTab, centimeters: Int) {
  tab.point_at(stage(), 640.0 - 4.0 * F64(centimeters), 60.0)
  tab.pointer_down()
  tab.point_at(stage(), 640.0 + 4.0 * F64(centimeters), 60.0)
  tab.pointer_up()
  wait(1s)
}

// Uses up a look, in which the camera covers this stretch if the rail allows.
pub fn sway(tab: BrowserTab, centimeters: Int) {
  slide(tab, centimeters / 2)
  slide(tab, -centimeters)
  wait(4200ms)
}

// If it `repeats`, it does so once, just before it comes up.
pub fn hold(tab: BrowserTab, key: Str, time: Duration, repeats: Bool = false) {
  tab.key_down(key)
  wait(time)
  if repeats { tab.key_repeat(key) }
  tab.key_up(key)
}

// Uses up a look by the keyboard, which works in a window of any size.
pub fn look_left(tab: BrowserTab) { hold(tab, "left", 6400ms) }

pub fn fire(tab: BrowserTab) {
  tab.click("Fire the lasers")
  wait(800ms)
}

// Reads a length such as "86 cm" or "2.35 m".
pub fn centimeters(words: Str) -> F64 {
  (number, unit) = words.cut(' ')
  value = number.to_float() else panic("that isn't a length")
  if unit == "m" { (100.0 * value).round() } else { value }
}

pub fn real_span(tab: BrowserTab) -> F64 { centimeters(text_of(tab, "b.real")) }

// Opens a dive of the usual animals, in which the first few have been guessed exactly.
pub fn resume_after(answers: Int, is_calm: Bool = false) -> BrowserTab {
  dive = saved_dive(spans[..answers], [10, 10, 10, 30, 30, 30, 80, 80])
  open_sighting(dive, answers + 1, is_calm: is_calm)
}

// Opens the dive that the page would play if it drew this seed.
pub fn open_dive_of(seed: Int) -> BrowserTab { open_sighting(json.encode(Dive(seed)), 1) }

// Opens a saved dive at the sighting with this number.
pub fn open_sighting(dive: Str, number: Int, is_calm: Bool = false) -> BrowserTab {
  tab = open_page(bookmark: bookmark_of(dive), is_calm: is_calm)
  resume(tab, number)
  tab
}

pub fn resume(tab: BrowserTab, number: Int) {
  tab.click("Resume at sighting {number}")
  wait(200ms)
}

pub fn reload(tab: BrowserTab) {
  tab.reload()
  tab.set_frame_rate(frame_rate)
}

pub fn leave_and_resume(tab: BrowserTab, number: Int) {
  tab.click("Leave")
  resume(tab, number)
}

pub fn reload_and_resume(tab: BrowserTab, number: Int) {
  reload(tab)
  resume(tab, number)
}

pub fn reload_and_open_log(tab: BrowserTab) {
  reload(tab)
  tab.click("Dive log")
}

// Opens the look at an animal of this size, which is on the long rail.
pub fn open_look_at(span: Int, is_calm: Bool = false) -> BrowserTab {
  place = if span <= 116 { 6 } else if span <= 266 { 7 } else { 8 }
  var sizes = List.filled_by(9, i => spans[i])
  sizes[place] = span
  open_sighting(dive_after(place, sizes: sizes), place + 1, is_calm: is_calm)
}

pub fn open_log(dives: [Text]) -> BrowserTab {
  tab = open_page(log: log_of(dives))
  tab.click("Dive log")
  wait(200ms)
  tab
}

// Each visit to practice has the next of these seeds, and then they start again.
pub data Loaded { seeds: List<Int>, used: Size = 0 }

pub Loaded is Luck {
  fn seed(edit self) -> Int {
    @used += 1
    @seeds[(@used - 1) % @seeds.size]
  }
}

pub fn open_practice() -> BrowserTab {
  tab = open_page()
  tab.click("Practice")
  wait(200ms)
  tab
}

// Measures this many animals at the slider's first size, and returns their real ones.
pub fn measure_in_practice(tab: BrowserTab, count: Size) -> List<F64> {
  List.filled_by(count, _ => {
    fire(tab)
    span = real_span(tab)
    tab.click("Another")
    span
  })
}

pub fn nearest_notch(span: Int) -> Int {
  notches = List.filled_by(last_notch + 1, notch => notch)
  notches.min_by(notch => (size_at(notch) - span).abs()) else panic("the slider has notches")
}

// From the log or the opening screen, this ends a dive that has this many good calls, and surfaces.
// It doesn't reload.
pub fn finish(tab: BrowserTab, good: Int) {
  tab.store(:session, "bookmark", bookmark_of(dive_with(good, 8), sway: 10))
  tab.fire_event(css("main"), "storage")
  tab.click("Resume at sighting 9")
  fire(tab)
  tab.click("Surface")
}

// The dives in the log's list, oldest first.
pub fn listed(tab: BrowserTab) -> List<Text> {
  tab.texts(css(".record > header option")).reversed()
}

pub fn erase_log(tab: BrowserTab) {
  tab.click("Erase the log")
  tab.click("Erase")
}

pub fn start_over(tab: BrowserTab) {
  tab.click("Start over")
  tab.click("Discard")
}

// The page first saves a dive when its first look begins.
pub fn unfinished_dive(tab: BrowserTab) -> Dive {
  saved = json.decode<Bookmark>(tab.stored(:session, "bookmark") else "")
  saved.dive else panic("no dive was saved")
}

// Sets the slider to this notch first.
pub fn fire_at(tab: BrowserTab, notch: Int) {
  tab.type("Its size", "{notch}")
  fire(tab)
}

// The words on "Skip", which are empty if it isn't there.
pub fn skip_label(tab: BrowserTab) -> Text {
  tab.texts(css("button")).filter(it => it.starts_with("Skip")).join("|")
}

pub fn skip(tab: BrowserTab) {
  tab.click(skip_label(tab))
  wait(200ms)
}

// Whether it's at a look that hasn't begun.
pub fn is_waiting(tab: BrowserTab) -> Bool {
  text_of(tab, ".dials dd") == "0 cm|6.0 s" and skip_label(tab) == ""
}
