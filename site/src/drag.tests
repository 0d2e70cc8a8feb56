// A drag steers or sizes, and has to stop even when the page never hears it end.
import test_tabs { BrowserTab, TestColor, css, wait }
import ./pixels { stage }
import ./playing {
  fire, is_waiting, open_dive, open_page, rail_length, resume_after, slide, sway, text_of,
}
import ./samples { dive_after, log_of }

with test_tabs

test "a sway of 20 cm takes 60 pixels in a narrow window, and 160 in a wide one" {
  (width, pixels) = each((400, 60.0), (1920, 160.0))
  tab = resume_after(6)
  tab.resize(width, 800)
  tab.point_at(stage(), 100.0, 100.0)
  tab.pointer_down()
  tab.point_at(stage(), 100.0 + pixels, 100.0)
  tab.pointer_up()
  wait(1s)
  expect rail_length(tab) == 80 and text_of(tab, ".sway") == "20 cm"
}

test "a touch that's interrupted stops steering, and the next one steers" {
  tab = open_dive()
  tab.finger_down(stage(), 600.0, 100.0)
  tab.finger_move(stage(), 624.0, 100.0)
  tab.cancel_touch()
  wait(1s)
  tab.point_at(stage(), 100.0, 100.0)
  wait(1s)
  expect text_of(tab, ".sway") == "3 cm"
  tab.finger_down(stage(), 300.0, 100.0)
  tab.finger_move(stage(), 260.0, 100.0)
  wait(1s)
  expect text_of(tab, ".sway") == "5 cm"
}

test "a drag that outlasts the look leaves the guess alone, and a new one changes it" {
  tab = open_dive()
  tab.point_at(stage(), 600.0, 100.0)
  tab.pointer_down()
  tab.point_at(stage(), 640.0, 100.0)
  wait(6400ms)
  tab.point_at(stage(), 900.0, 100.0)
  tab.pointer_up()
  expect text_of(tab, ".guess p") == "1.7 m across"
  slide(tab, 10)
  expect text_of(tab, ".guess p") == "2.4 m across"
}

test "a drag that's cut off by the start of a dive doesn't go on steering" {
  tab = open_page()
  tab.point_at(stage(), 600.0, 100.0)
  tab.pointer_down()
  tab.point_at(stage(), 640.0, 100.0)
  tab.press_in("Dive", "enter")
  tab.point_at(css(".console"), 600.0, 50.0)
  tab.pointer_up()
  tab.point_at(stage(), 900.0, 100.0)
  wait(1s)
  expect is_waiting(tab)
}

test "a drag that's under way at a skip doesn't start the clock" {
  tab = resume_after(6)
  tab.point_at(stage(), 600.0, 100.0)
  tab.pointer_down()
  tab.point_at(stage(), 640.0, 100.0)
  wait(400ms)
  tab.press_in("Skip (2 left)", "enter")
  tab.point_at(stage(), 900.0, 100.0)
  wait(1s)
  tab.pointer_up()
  expect is_waiting(tab)
  slide(tab, 7)
  expect text_of(tab, ".sway") == "7 cm"
}

// On a Mac or Linux the menu opens at the press, and takes the release. The tests' browser has no
// menu, so this sends what the page would hear.
fn open_context_menu(tab: BrowserTab) {
  tab.point_at(stage(), 600.0, 100.0)
  tab.fire_event(stage(), "pointerdown")
  tab.fire_event(stage(), "contextmenu")
}

fn pass_over_the_water(tab: BrowserTab) {
  for x in [700.0, 900.0] { tab.point_at(stage(), x, 100.0) }
  wait(1s)
}

test "after a right click, moving the mouse doesn't use up the look" {
  tab = resume_after(6)
  open_context_menu(tab)
  pass_over_the_water(tab)
  expect is_waiting(tab)
}

type Screen = opening | look | guess | truth

fn open_still(screen: Screen) -> BrowserTab {
  tab = open_page(log: log_of([dive_after(9)]), is_calm: true)
  if screen != :opening { tab.click("Dive again") }
  if screen is :guess | :truth { sway(tab, 10) }
  if screen == :truth { fire(tab) }
  wait(2s)
  tab
}

fn shown(tab: BrowserTab) -> (Text, List<TestColor>) {
  (tab.screen(), List.filled_by(64, i => tab.color_at(stage(), F64(20 * i), 200.0)))
}

// The keyboard takes the canvas away while the button is down, and then one comes back.
fn leave_while_pressing(tab: BrowserTab, screen: Screen) {
  tab.point_at(stage(), 600.0, 100.0)
  tab.pointer_down()
  tab.press_in(if screen == :opening { "Dive log" } else { "Leave" }, "enter")
  tab.point_at(css("main"), 600.0, 10.0)
  tab.pointer_up()
  if screen == :opening { tab.click(css(".brand")) }
  wait(2s)
}

test "on every screen, a mouse moves things only while it's pressed, however a press is cut off" {
  set_time_limit(2m)
  (screen, is_by_menu) = (each(Screen.opening, :look, :guess, :truth), each(false, true))
  tab = open_still(screen)
  if is_by_menu { open_context_menu(tab) } else { leave_while_pressing(tab, screen) }
  before = shown(tab)
  pass_over_the_water(tab)
  is_unchanged = shown(tab) == before
  expect is_unchanged

  tab.point_at(stage(), 400.0, 100.0)
  tab.pointer_down()
  pass_over_the_water(tab)
  expect shown(tab) != before
}
