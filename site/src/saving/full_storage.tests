// When there's no room, the player is told, and each finished dive waits until there is.
import random
import test_tabs { BrowserTab, css, role, wait }
import ../playing {
  erase_log, finish, fire, fire_at, listed, nearest_notch, open_log, open_page, reload,
  reload_and_open_log, reload_and_resume, resume, resume_after, slide, sway, text_of,
}
import ../rules/findings { tally }
import ../rules/logbook { from_text }
import ../samples { bookmark_of, dive_after, dive_with, log_of, spans }

with test_tabs

// How the log lists dives that have these numbers of good calls.
fn scoring(good: [Int]) -> List<Text> {
  List.filled_by(good.size, i => "Dive {i + 1}: {good[i]} of 9 good")
}

// Chromium keeps this many characters of local storage. Unlike `set_storage_full`, filling it
// leaves the unfinished dive's storage alone.
const quota = 5 * 1024 * 1024

// What's left is enough for the keys and Stet's own records, but not for a dive.
fn fill_storage(tab: BrowserTab) {
  log = tab.stored(:local, "logbook") else ""
  tab.store(:local, "filler", "x".repeat(quota - log.size - 400))
}

fn make_room(tab: BrowserTab) { tab.store(:local, "filler", none) }

// Whether the notice shows, and the log's line about unsaved dives.
fn warnings(tab: BrowserTab) -> (Bool, Text) {
  (
    tab.texts(role(:alert)).any(it => it.starts_with("Your changes couldn't be saved")),
    tab.texts(css(".log p")).filter(it => it.ends_with("n't saved")).join("|"),
  )
}

test "each dive that can't be saved brings a notice, and the log counts them until there's room" {
  set_time_limit(2m)
  is_erased = each(false, true)
  tab = open_log([dive_with(0, 9)])
  fill_storage(tab)
  finish(tab, 1)
  at_first = warnings(tab)
  expect listed(tab) == scoring([0, 1])
  tab.click("Dismiss")
  expect not warnings(tab).0
  finish(tab, 2)
  expect listed(tab) == scoring([0, 1, 2]) and warnings(tab) == (true, "2 dives aren't saved")
  expect at_first == (true, "1 dive isn't saved")

  if is_erased { erase_log(tab) }
  make_room(tab)
  finish(tab, 3)
  expect warnings(tab) == (false, "")
  expected: List<Int> = if is_erased { [3] } else { [0, 1, 2, 3] }
  reload_and_open_log(tab)
  expect listed(tab) == scoring(expected)
}

fn open_another_tab() -> BrowserTab {
  tab = open_page()
  tab.click("Dive log")
  tab
}

test "once there's room, a tab saves its unsaved dives after those of another tab" {
  set_time_limit(2m)
  (first, second) = (open_log([dive_with(0, 9)]), open_another_tab())
  fill_storage(first)
  finish(first, 1)
  make_room(first)
  finish(second, 2)
  finish(first, 3)
  for tab in [first, second] {
    expect listed(tab) == scoring([0, 2, 1, 3]) and warnings(tab) == (false, "")
    reload_and_open_log(tab)
    expect listed(tab) == scoring([0, 2, 1, 3])
  }
}

fn stored_dives(tab: BrowserTab) -> List<Int> {
  logbook = from_text(tab.stored(:local, "logbook") else log_of([])) else panic("it's no log")
  logbook.dives.map(dive => Int(tally(dive.calls()).good))
}

fn line_for(unsaved: Int) -> Text {
  match unsaved {
    0 => ""
    1 => "1 dive isn't saved"
    else => "{unsaved} dives aren't saved"
  }
}

test "whatever two tabs do, each lists what's saved and then its unsaved dives, and says so" {
  set_time_limit(3m)
  var rng = random.new(each(0..3))
  tabs = [open_log([dive_with(0, 9)]), open_another_tab()]
  var saved: List<Int> = [0], unsaved: List<List<Int>> = [[], []], finished = 0
  var has_notice = [false, false]
  while finished < 8 {
    (at, is_full, step) = (rng.below(2), rng.below(2) == 0, rng.below(8))
    tab = tabs[at]
    if is_full { fill_storage(tab) } else { make_room(tab) }
    if step == 0 {
      reload(tab)
      unsaved[at] = []
      has_notice[at] = false
    } else if step <= 2 and tab.is_visible("Erase the log") {
      erase_log(tab)
      saved = []
      unsaved[at] = []
      has_notice[at] = false
    } else {
      if has_notice[at] and step > 3 { tab.click("Dismiss") }
      finished += 1
      finish(tab, finished)
      unsaved[at].push(finished)
      if not is_full { saved.append(replace(edit unsaved[at], [])) }
      has_notice[at] = is_full
    }

    expect stored_dives(tab) == saved
    for i, either in tabs {
      if either.is_visible("Dive log") { either.click("Dive log") }
      expect listed(either) == scoring(saved + unsaved[i])
      expect warnings(either) == (has_notice[i], line_for(unsaved[i].size))
    }
  }
}

test "a dive goes after one that another tab saved unheard" {
  tab = open_log([dive_with(0, 9)])
  tab.store(:session, "bookmark", bookmark_of(dive_with(2, 8), sway: 10))
  reload_and_resume(tab, 9)
  tab.store(:local, "logbook", log_of([dive_with(0, 9), dive_with(1, 9)]), is_heard: false)
  fire(tab)
  expect stored_dives(tab) == [0, 1, 2]
}

test "text that isn't a log is still set aside when the save has had to wait for room" {
  set_time_limit(2m)
  tab = open_page(log: "oops")
  fill_storage(tab)
  finish(tab, 1)
  expect tab.stored(:local, "logbook") == "oops"
  make_room(tab)
  finish(tab, 2)
  expect stored_dives(tab) == [1, 2] and tab.stored(:local, "logbook.unread") == "oops"
}

test "the log can be erased when nothing at all can be written" {
  tab = open_log([dive_with(0, 9)])
  tab.set_storage_full(true)
  erase_log(tab)
  expect tab.is_visible("The log is empty") and stored_dives(tab) == []
}

test "with all storage full, a dismissed notice stays away until the dive is finished" {
  set_time_limit(2m)
  tab = resume_after(7)
  tab.set_storage_full(true)
  sway(tab, 10)
  tab.click("Dismiss")
  fire(tab)
  tab.click("Next sighting")
  sway(tab, 10)
  expect not warnings(tab).0
  fire(tab)
  expect warnings(tab).0 and tab.count(role(:alert)) == 1
}

test "a dive can be finished and read when nothing can be saved" {
  tab = resume_after(8)
  tab.set_storage_full(true)
  sway(tab, 10)
  fire(tab)
  tab.click("Surface")
  expect tab.count(css("tbody tr")) == 9
}

test "a sway that's saved doesn't take back the notice of a dive that wasn't" {
  set_time_limit(2m)
  tab = open_log([dive_with(0, 9)])
  fill_storage(tab)
  finish(tab, 1)
  tab.click("Dive again")
  slide(tab, 2)
  expect text_of(tab, ".sway") == "2 cm" and warnings(tab).0
  make_room(tab)
  slide(tab, 2)
  expect text_of(tab, ".sway") == "4 cm" and warnings(tab).0

  tab.click("Dismiss")
  tab.click("Leave")
  tab.click("Dive log")
  expect warnings(tab) == (false, "1 dive isn't saved")
}

test "the notice of a guess that couldn't be saved goes by itself once another is saved" {
  set_time_limit(2m)
  tab = resume_after(6)
  sway(tab, 10)
  tab.set_storage_full(true)
  tab.type("Its size", "55")
  expect text_of(tab, ".guess p") == "2 m across" and warnings(tab).0
  tab.set_storage_full(false)
  wait(1s)
  expect warnings(tab).0
  tab.type("Its size", "60")
  expect not warnings(tab).0
  reload_and_resume(tab, 7)
  expect text_of(tab, ".guess p") == "2.5 m across"
}

test "an unsaved dive gives way to the one that a duplicate of its tab saves" {
  set_time_limit(2m)
  (log, bookmark) = (log_of([dive_with(0, 9)]), bookmark_of(dive_after(8), sway: 10))
  (first, second) = (open_page(log: log, bookmark: bookmark), open_page(bookmark: bookmark))
  for tab in [first, second] { resume(tab, 9) }
  fill_storage(first)
  fire_at(first, 0)
  first.click("Surface")
  expect listed(first) == scoring([0, 8]) and warnings(first).1 == "1 dive isn't saved"

  make_room(first)
  fire_at(second, nearest_notch(spans[8]))
  expect listed(first) == scoring([0, 9]) and warnings(first).1 == ""
}
