// Back and Forward bring back a page that was put away. The tests' browser loads it afresh, so
// these send what it would hear, and test/back.mjs tries the real thing.
import test_tabs { BrowserTab, css, wait }
import ../playing { fire, hold, leave_and_resume, open_page, reload, resume_after, text_of }
import ../samples { bookmark_of, dive_after, log_of, spans }

with test_tabs

fn away(tab: BrowserTab, meanwhile: fn()) {
  tab.fire_event(css("main"), "pagehide")
  meanwhile()
  tab.fire_event(css("main"), "pageshow")
  wait(200ms)
}

type Screen = opening | waiting | look | guess | truth

// From the opening screen, this goes on with a dive that's at its third sighting.
fn play_to(tab: BrowserTab, screen: Screen) {
  if screen != :opening { tab.click("Resume at sighting 3") }
  if screen is :look | :guess | :truth { hold(tab, "right", 400ms) }
  if screen is :guess | :truth { leave_and_resume(tab, 3) }
  if screen == :truth { fire(tab) }
}

test "wherever a page was left, it comes back to the newest dive, and saves no older one" {
  set_time_limit(2m)
  (screen, is_full) = (each(Screen.opening, :waiting, :look, :guess, :truth), each(false, true))
  own = "Resume at sighting {if screen == :truth { 4 } else { 3 }}"

  // What it finds: nothing new, an older copy, more calls, another dive, the end, and a fresh
  // start.
  cases: List<(Text?, Text)> = [
    (none, own),
    (bookmark_of(dive_after(1)), own),
    (bookmark_of(dive_after(5)), "Resume at sighting 6"),
    (bookmark_of(dive_after(1, sizes: spans.reversed())), "Resume at sighting 2"),
    (bookmark_of(dive_after(9)), "Dive"),
    (`{}`, "Dive"),
  ]

  tab = open_page()
  tab.resize(320, 256)  // It's quicker to paint.
  for (found, offer) in cases {
    tab.store(:session, "bookmark", bookmark_of(dive_after(2)))
    reload(tab)
    tab.set_storage_full(is_full)
    play_to(tab, screen)
    away(tab, () => {
      tab.set_storage_full(false)
      if found is some(text) { tab.store(:session, "bookmark", text, is_heard: false) }
    })

    expect text_of(tab, ".primary") == offer

    if offer != "Dive" {
      tab.click(offer)
      hold(tab, "right", 400ms)  // This sways in a look, and changes a guess. Either is saved.
    }

    reload(tab)
    expect text_of(tab, ".primary") == offer
  }
}

// By way of another site, Chromium hands a page its old session storage.
test "a page that comes back to an old copy doesn't offer a dive that's in the log" {
  tab = resume_after(2)
  away(tab, () => tab.store(:local, "logbook", log_of([dive_after(9)])))
  expect text_of(tab, ".primary") == "Dive again"
}
