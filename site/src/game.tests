import test_tabs { BrowserTab, css, open_tab, wait }
import ./playing {
  fire, open_dive, real_span, resume_after, saved_dive, slide, spans, sway, text_of,
}

with test_tabs

fn reload(tab: BrowserTab) {
  tab.reload()
  tab.set_frame_rate(5)
}

test "the last call is logged once, with its sway and guess, even after a reload" {
  tab = resume_after(8)
  sway(tab, 44)
  tab.type("Its size", "70")
  fire(tab)
  reload(tab)
  expect tab.is_visible("Dive again")
  tab.click("Dive log")
  expect tab.texts(css("tbody tr"))[8] == "9 Far, 9 m 44 cm 3 m 3.5 m 17% too big"
  expect tab.count(css(".record > header option")) == 1
  tab.click("Dive again")
  expect text_of(tab, "h1") == "Sighting 1 of 9"
}

test "a dive that's left can be resumed at its next animal, and isn't logged meanwhile" {
  tab = resume_after(3)
  sway(tab, 10)
  fire(tab)
  tab.click("Leave")
  expect not tab.is_visible("Dive log")
  tab.click("Resume at sighting 5")
  expect text_of(tab, ".dials dd") == "0 cm|6.0 s" and tab.count(css(".pips .grade-spot_on")) == 3
  sway(tab, 10)
  fire(tab)
  expect real_span(tab) == 150.0
}

test "a reload during a look keeps its sway, and gives no second look" {
  tab = resume_after(6)
  slide(tab, 23)
  reload(tab)
  tab.click("Resume at sighting 7")
  expect tab.has_text(css(".sizing"), "You swayed 23 cm.")
}

test "starting over forgets the unfinished dive" {
  tab = resume_after(5)
  slide(tab, 5)
  tab.click("Leave")
  tab.click("Start over")
  expect text_of(tab, "h1") == "Sighting 1 of 9" and text_of(tab, ".sway") == "0 cm"
  tab.click("Leave")
  expect tab.is_visible("Dive") and not tab.is_visible("Start over")
}

// The page first saves a dive when its first look begins.
fn begin_and_leave(tab: BrowserTab) -> Dive {
  slide(tab, 4)
  tab.click("Leave")
  saved = json.decode<Bookmark>(tab.stored(:session, "bookmark") else "")
  saved.dive else panic("no dive was saved")
}

test "each dive has new animals, so their sizes can't be learned by heart" {
  tab = open_dive()
  first = begin_and_leave(tab)
  tab.click("Start over")
  second = begin_and_leave(tab)
  reload(tab)
  tab.click("Start over")
  third = begin_and_leave(tab)
  expect Set.of([first, second, third].flat_map(it => it.sightings).map(it => it.animal)).size == 27
}

test "two tabs that finish dives together both get into the log" {
  set_time_limit(2m)
  tabs = [resume_after(8), resume_after(8)]
  for tab in tabs { sway(tab, 10) }
  for tab in tabs { tab.click("Fire the lasers") }
  wait(1s)
  for tab in tabs {
    tab.click("Surface")
    expect tab.count(css(".record > header option")) == 2
  }
}

test "a dive can be finished and read when nothing can be saved" {
  tab = resume_after(8)
  tab.set_storage_full(true)
  sway(tab, 10)
  fire(tab)
  tab.click("Surface")
  expect tab.count(css("tbody tr")) == 9
}
