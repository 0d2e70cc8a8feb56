// A dive that's left or reloaded is resumed as far as it had been played.
import test_tabs { css, wait }
import ../playing {
  fire, fire_at, leave_and_resume, open_page, real_span, reload, reload_and_resume, resume_after,
  skip_label, slide, start_over, sway, text_of,
}
import ../samples { bookmark_of, dive_after, log_of, mixed_dive }

with test_tabs

test "a dive that's left can be resumed at its next animal, and isn't logged meanwhile" {
  tab = resume_after(3)
  sway(tab, 10)
  fire(tab)
  tab.click("Leave")
  expect not tab.is_visible("Dive log")
  tab.click("Resume at sighting 5")
  expect text_of(tab, ".dials dd") == "0 cm|6.0 s" and tab.count(css(".pips .grade-spot_on")) == 3
  sway(tab, 10)
  fire(tab)
  expect real_span(tab) == 150.0
}

test "a reload during a look keeps its sway, and gives no second look" {
  tab = resume_after(6)
  slide(tab, 23)
  reload(tab)
  tab.click("Resume at sighting 7")
  expect tab.has_text(css(".sizing"), "You swayed 23 cm.")
}

test "a size that's been set is still there after a reload" {
  tab = resume_after(6)
  sway(tab, 20)
  tab.type("Its size", "70")
  reload_and_resume(tab, 7)
  expect text_of(tab, ".guess p") == "3.5 m across"
}

test "however a size is set and then interrupted, it's kept for that sighting and no other" {
  set_time_limit(2m)
  tab = resume_after(6)
  sway(tab, 20)
  for way in ["slider", "key", "drag"] {
    for is_reloaded in [false, true] {
      earlier = text_of(tab, ".guess p")
      match way {
        "slider" => tab.type("Its size", if is_reloaded { "0" } else { "100" })
        "key" => tab.press_in("Its size", "right")
        else => slide(tab, 10)
      }

      shown = text_of(tab, ".sizing")
      expect text_of(tab, ".guess p") != earlier
      if is_reloaded { reload_and_resume(tab, 7) } else { leave_and_resume(tab, 7) }
      expect text_of(tab, ".sizing") == shown
    }
  }

  fire(tab)
  expect text_of(tab, "b.guessed") == "74 cm"
  tab.click("Next sighting")
  slide(tab, 5)
  reload_and_resume(tab, 8)
  expect text_of(tab, ".guess p") == "1.7 m across"
}

test "however a dive is interrupted, the log has each look's own sway and guess" {
  set_time_limit(3m)
  tab = resume_after(4)

  // It's left before the look begins, and again in the middle of it.
  leave_and_resume(tab, 5)
  slide(tab, -12)
  leave_and_resume(tab, 5)
  fire_at(tab, 45)

  // Swaying after the truth, or on the title screen, is no part of any look.
  slide(tab, 35)
  tab.click("Leave")
  slide(tab, -30)
  tab.click("Resume at sighting 6")
  sway(tab, 6)
  fire_at(tab, 75)
  tab.click("Next sighting")

  // It's left and reloaded while the size is being set.
  sway(tab, 62)
  leave_and_resume(tab, 7)
  reload_and_resume(tab, 7)
  fire_at(tab, 35)

  // It's reloaded after the truth, and then the camera is pushed past the rail's stops.
  reload_and_resume(tab, 8)
  slide(tab, 60)
  slide(tab, -100)
  wait(4200ms)
  fire_at(tab, 60)
  tab.click("Next sighting")

  // It's reloaded in the middle of a look that has covered both sides.
  slide(tab, 9)
  slide(tab, -31)
  reload_and_resume(tab, 9)
  fire_at(tab, 0)
  tab.click("Surface")

  expect tab.texts(css("tbody tr"))[4..] == [
    "5 Middle, 4.5 m 12 cm 1.5 m 1.5 m exactly right",
    "6 Far, 15 m 6 cm 5 m 4 m 20% too small",
    "7 Near, 2.4 m 62 cm 80 cm 1 m 25% too big",
    "8 Middle, 7.5 m 80 cm 2.5 m 2.5 m exactly right",
    "9 Far, 9 m 31 cm 3 m 30 cm 90% too small",
  ]
}

test "starting over asks first, and declining leaves the dive as it was" {
  set_time_limit(2m)
  tab = resume_after(6)
  sway(tab, 20)
  tab.type("Its size", "25")
  tab.click("Leave")
  for is_by_key in [false, true] {
    tab.click("Start over")
    expect tab.is_visible("Discard this dive?")
    if is_by_key { tab.press("escape") } else { tab.click("Cancel") }
    expect tab.is_visible("Resume at sighting 7")
  }

  reload_and_resume(tab, 7)
  fire(tab)
  for _ in 0..2 {
    tab.click("Next sighting")
    sway(tab, 10)
    fire(tab)
  }

  tab.click("Surface")
  rows = tab.texts(css("tbody tr"))
  expect rows[..7].all(row => row.ends_with("exactly right"))
  expect rows[6] == "7 Near, 2.4 m 20 cm 80 cm 80 cm exactly right"
}

test "starting over forgets the unfinished dive" {
  tab = resume_after(5)
  slide(tab, 5)
  tab.click("Leave")
  start_over(tab)
  expect text_of(tab, "h1") == "Sighting 1 of 9" and text_of(tab, ".sway") == "0 cm"

  // The keys steer at once, though the question had the focus.
  expect tab.is_focused(css(".look"))
  tab.click("Leave")
  expect tab.is_visible("Dive") and not tab.is_visible("Start over")
}

test "a dive that was left at a guess before there were skips resumes there, with two" {
  tab = resume_after(0)
  tab.store(:session, "bookmark", bookmark_of(dive_after(6), sway: 23, notch: 70))
  reload_and_resume(tab, 7)
  expect tab.has_text(css(".sizing"), "You swayed 23 cm.") and skip_label(tab) == "Skip (2 left)"
  expect text_of(tab, ".guess p") == "3.5 m across"
}

test "an unfinished dive that's been cut short is dropped, and the next is saved in its place" {
  whole = bookmark_of(dive_after(4))
  tab = open_page(log: log_of([mixed_dive()]), bookmark: whole.first_bytes(whole.size - 2))
  expect tab.texts(css("button")) == ["Dive again", "Practice", "Dive log"]
  expect tab.count(css(".alert, [role=alert], [role=status]")) == 0
  tab.click("Dive again")
  expect text_of(tab, "h1") == "Sighting 1 of 9"
  slide(tab, 4)
  reload(tab)
  expect text_of(tab, ".primary") == "Resume at sighting 1"
}
