// What can't be read in a saved log is reported and kept, and hides nothing else.
import test_tabs { css }
import ../playing {
  erase_log, finish, listed, open_log, open_page, reload, reload_and_open_log, text_of,
}
import ../samples { log_of, mixed_dive, poor_dive }

with test_tabs

// Its last sighting is missing.
fn damaged_dive() -> Text {
  mixed_dive().replace(`,{"animal":{"span":300,"looks":8},"rail":"long"}`, "")
}

test "a damaged log doesn't stop the game" {
  tab = open_page(log: log_of([mixed_dive().replace("400", "40")]))
  expect tab.is_visible("Dive log")
  tab.click("Dive")
  expect text_of(tab, "h1") == "Sighting 1 of 9"
}

test "a damaged dive hides no others, and stays stored and reported until the log is erased" {
  set_time_limit(2m)
  notice = "1 saved dive couldn't be read"
  tab = open_log([mixed_dive(), damaged_dive(), poor_dive()])
  expect listed(tab) == ["Dive 1: 6 of 9 good", "Dive 2: 3 of 9 good"]
  expect text_of(tab, ".eyebrow").lower_ascii() == "from your last 2 dives"
  expect tab.is_visible(notice)

  reload(tab)
  finish(tab, 8)
  reload_and_open_log(tab)
  expect listed(tab) == ["Dive 1: 6 of 9 good", "Dive 2: 3 of 9 good", "Dive 3: 8 of 9 good"]
  expect tab.is_visible(notice)
  expect (tab.stored(:local, "logbook") else "").contains(damaged_dive())

  erase_log(tab)
  expect text_of(tab, "h1") == "The log is empty" and not tab.has_text(css("main"), "couldn't")
  expect tab.stored_keys(:local) == ["logbook"] and tab.stored(:local, "logbook") == log_of([])
}

test "the findings come from the last five dives that can be read" {
  dives = [mixed_dive()] + List.filled(4, poor_dive()) + [damaged_dive(), poor_dive(), "7"]
  tab = open_log(dives)
  expect text_of(tab, ".eyebrow").lower_ascii() == "from your last 5 dives"
  expect tab.texts(css(".band b")) == List.filled(3, "5 of 15 good") and listed(tab).size == 6
}

test "a log with no readable dive can still be opened and erased" {
  tab = open_log([damaged_dive(), "null"])
  expect tab.is_visible("2 saved dives couldn't be read") and listed(tab) == []
  expect text_of(tab, "h1") == "No dives to show"
  erase_log(tab)
  expect text_of(tab, "h1") == "The log is empty" and not tab.has_text(css("main"), "couldn't")
}

test "a saved log that isn't a list of dives is reported, and set aside by the next dive" {
  set_time_limit(2m)
  (saved, message) = (
    each("oops", `{"dives":7}`, `{"dives":null}`, `{"dive5":[]}`),
    "Your saved log couldn't be read",
  )
  tab = open_page(log: saved)
  expect tab.is_visible(message) and not tab.is_visible("Dive log")
  reload(tab)
  finish(tab, 8)
  expect listed(tab) == ["Dive 1: 8 of 9 good"] and not tab.has_text(css("main"), "couldn't")
  expect tab.stored(:local, "logbook.unread") == saved
  tab.click(css(".brand"))
  expect tab.is_visible("Dive log") and not tab.is_visible(message)
}
