// A drag has to end even when the canvas never hears the button come up.
import test_tabs { BrowserTab, wait }
import ./pixels { stage }
import ./playing { resume_after, text_of }

with test_tabs

// On a Mac or Linux the menu opens at the press, and takes the release. The tests' browser has no
// menu, so this sends what the page would hear.
fn open_menu(tab: BrowserTab) {
  tab.point_at(stage(), 600.0, 100.0)
  tab.fire_event(stage(), "pointerdown")
  tab.fire_event(stage(), "contextmenu")
}

fn pass_over_the_water(tab: BrowserTab) {
  for x in [700.0, 900.0] { tab.point_at(stage(), x, 100.0) }
  wait(1s)
}

test "after a right click, moving the mouse doesn't use up the look" {
  tab = resume_after(6)
  open_menu(tab)
  pass_over_the_water(tab)
  expect text_of(tab, ".dials dd") == "0 cm|6.0 s"
}
