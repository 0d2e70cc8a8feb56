// Each finished dive gets into the log once, from any tab, and stays until the log is erased.
import test_tabs { css, wait }
import ../playing {
  erase_log, fire, fire_at, leave_and_resume, listed, open_log, open_sighting, reload,
  reload_and_open_log, resume_after, skip, slide, start_over, sway, text_of,
}
import ../samples { leaning_dives, log_of, mixed_dive, poor_dive, saved_dive, spans }

with test_tabs

test "the last call is logged once, with its sway and guess, even after a reload" {
  tab = resume_after(8)
  sway(tab, 44)
  tab.type("Its size", "70")
  fire(tab)
  reload(tab)
  expect tab.is_visible("Dive again")
  tab.click("Dive log")
  expect tab.texts(css("tbody tr"))[8] == "9 Far, 9 m 44 cm 3 m 3.5 m 17% too big"
  expect listed(tab).size == 1
  tab.click("Dive again")
  expect text_of(tab, "h1") == "Sighting 1 of 9"
}

test "beginning a dive, and starting it over, keep the dives that are in the log" {
  tab = resume_after(8)
  sway(tab, 10)
  fire(tab)
  tab.click("Surface")
  logged = tab.texts(css("tbody tr"))
  tab.click("Dive again")
  slide(tab, 4)
  tab.click("Leave")
  start_over(tab)
  reload_and_open_log(tab)
  expect logged.size == 9 and tab.texts(css("tbody tr")) == logged
}

test "erasing the log asks first, and lasts" {
  tab = open_log([mixed_dive()])
  tab.click("Erase the log")
  tab.click("Cancel")
  expect tab.count(css("tbody tr")) == 9
  erase_log(tab)
  expect text_of(tab, "h1") == "The log is empty"
  reload(tab)
  expect tab.is_visible("Dive") and not tab.is_visible("Dive log")
}

test "a dive that's finished in another tab shows up" {
  tab = open_log([mixed_dive()])
  tab.store(:local, "logbook", log_of([mixed_dive(), poor_dive()]))
  expect tab.texts(css("tbody tr"))[0] == "1 Near, 3 m 8 cm 1 m 1 m exactly right"
}

test "two tabs that finish dives together both get into the log" {
  set_time_limit(2m)
  other_dive = saved_dive(spans[..8], List.filled(8, 10), sizes: spans.reversed())
  tabs = [resume_after(8), open_sighting(other_dive, 9)]
  for tab in tabs { sway(tab, 10) }
  for tab in tabs { tab.click("Fire the lasers") }
  wait(1s)
  for tab in tabs {
    tab.click("Surface")
    expect listed(tab).size == 2
  }
}

// A browser's "Duplicate tab" copies the unfinished dive, with its answers so far.
test "a dive that's finished in a tab and in its duplicate is logged once, as it first ended" {
  set_time_limit(2m)
  for notch in [35, 65] {
    tab = resume_after(8)
    sway(tab, 10)
    fire_at(tab, notch)
    tab.click("Surface")
    expect listed(tab) == ["Dive 1: 8 of 9 good"]
    expect tab.texts(css("tbody tr"))[8] == "9 Far, 9 m 10 cm 3 m 1 m 67% too small"
    tab.close()
  }
}

test "a tab and its duplicate log their dive once, whichever of them skips" {
  set_time_limit(3m)
  skipping = each((true, false), (false, true), (true, true))
  tabs = [resume_after(8), resume_after(8)]
  for i, tab in tabs {
    if [skipping.0, skipping.1][i] {
      slide(tab, 4)
      skip(tab)
    }

    slide(tab, 4)
    leave_and_resume(tab, 9)
  }

  for tab in tabs { tab.click("Fire the lasers") }
  wait(1s)
  for tab in tabs {
    tab.click("Surface")
    expect listed(tab).size == 1
    expect tab.is_visible("1 sighting skipped") == skipping.0
  }
}

test "a log that was saved before there were skips reads as it did" {
  tab = open_log(leaning_dives())
  expect text_of(tab, "h1") == "You judge middle and far animals well with about 10 cm of sway"
  expect tab.texts(css(".leans p"))
    == ["You tend to call near animals 40% too big", "You tend to call far animals 25% too small"]
  for (dive, first_row) in [
    ("Dive 1: 8 of 9 good", "1 Near, 3 m 10 cm 1 m 1.2 m 20% too big"),
    ("Dive 2: 6 of 9 good", "1 Near, 3 m 10 cm 1 m 1.4 m 40% too big"),
    ("Dive 3: 8 of 9 good", "1 Near, 3 m 10 cm 1 m 2 m 100% too big"),
  ] {
    tab.type("Dive", dive)
    rows = tab.texts(css("tbody tr"))
    expect rows.size == 9 and rows[0] == first_row and not tab.has_text(css("main"), "skip")
  }
}
