// A drag or a key has to stop steering even when the page never hears it come up.
import test_tabs { BrowserTab, TestColor, css, wait }
import ./pixels { stage }
import ./playing { fire, open_dive, open_page, resume_after, sway, text_of }
import ./samples { dive_after, leaning_dives, log_of }

with test_tabs

// On a Mac or Linux the menu opens at the press, and takes the release. The tests' browser has no
// menu, so this sends what the page would hear.
fn open_menu(tab: BrowserTab) {
  tab.point_at(stage(), 600.0, 100.0)
  tab.fire_event(stage(), "pointerdown")
  tab.fire_event(stage(), "contextmenu")
}

fn pass_over_the_water(tab: BrowserTab) {
  for x in [700.0, 900.0] { tab.point_at(stage(), x, 100.0) }
  wait(1s)
}

test "after a right click, moving the mouse doesn't use up the look" {
  tab = resume_after(6)
  open_menu(tab)
  pass_over_the_water(tab)
  expect text_of(tab, ".dials dd") == "0 cm|6.0 s"
}

type Screen = opening | look | guess | truth

fn open_still(screen: Screen) -> BrowserTab {
  tab = open_page(log: log_of([dive_after(9)]), is_calm: true)
  if screen != :opening { tab.click("Dive again") }
  if screen is :guess | :truth { sway(tab, 10) }
  if screen == :truth { fire(tab) }
  wait(2s)
  tab
}

fn shown(tab: BrowserTab) -> (Text, List<TestColor>) {
  (tab.screen(), List.filled_by(64, i => tab.color_at(stage(), F64(20 * i), 200.0)))
}

// The keyboard takes the canvas away while the button is down, and then one comes back.
fn leave_while_pressing(tab: BrowserTab, screen: Screen) {
  tab.point_at(stage(), 600.0, 100.0)
  tab.pointer_down()
  tab.press_in(if screen == :opening { "Dive log" } else { "Leave" }, "enter")
  tab.point_at(css("main"), 600.0, 10.0)
  tab.pointer_up()
  if screen == :opening { tab.click(css(".brand")) }
  wait(2s)
}

test "on every screen, a mouse moves things only while it's pressed, however a press is cut off" {
  set_time_limit(2m)
  (screen, is_by_menu) = (each(Screen.opening, :look, :guess, :truth), each(false, true))
  tab = open_still(screen)
  if is_by_menu { open_menu(tab) } else { leave_while_pressing(tab, screen) }
  before = shown(tab)
  pass_over_the_water(tab)
  is_unchanged = shown(tab) == before
  expect is_unchanged

  tab.point_at(stage(), 400.0, 100.0)
  tab.pointer_down()
  pass_over_the_water(tab)
  expect shown(tab) != before
}

// Chromium's menu takes the keys while it's open, so the page never hears this one come up.
fn let_go_in_menu(tab: BrowserTab, key: Str, menu: Str) {
  tab.click(menu)
  tab.key_up(key)
  tab.press("escape")
}

test "a key that's let go in one of practice's menus steers neither practice nor a dive" {
  set_time_limit(2m)
  (key, menu) = each(("d", "Rail"), ("left", "Distance"))
  is_resumed = each(true, false)
  tab = if is_resumed { resume_after(6) } else { open_dive() }
  tab.click("Leave")
  tab.click("Practice")
  tab.key_down(key)
  wait(200ms)
  let_go_in_menu(tab, key, menu)
  tab.type("Rail", "30 cm")
  wait(1s)
  expect text_of(tab, ".sway") == "0 cm"

  tab.click("Leave")
  tab.click(if is_resumed { "Resume at sighting 7" } else { "Dive" })
  wait(2s)
  expect text_of(tab, ".dials dd") == "0 cm|6.0 s"
  middle = tab.bounding_box(css(".camera rect")).x
  tab.key_down("a")
  wait(1s)
  expect tab.bounding_box(css(".camera rect")).x < middle - 10.0
}

// These are the places where a key can come up. A browser may report it only in the first two.
type Hiding =
  | plain_sight
  | question
  | log_menu
  | menu_by_key(Text)
  | event(name: Text, target: Text)
  | command_key

// It begins and ends on the opening screen. Where the tests' browser would report the release, the
// key is left down, which is all the same to the page.
fn let_go_in(tab: BrowserTab, key: Str, hiding: Hiding) {
  match hiding {
    :plain_sight => tab.key_up(key)
    :question => {
      tab.click("Start over")
      tab.key_up(key)
      tab.click("Cancel")
    }
    :log_menu => {
      tab.click("Dive log")
      let_go_in_menu(tab, key, "Dive")
      tab.click(css(".brand"))
    }
    :menu_by_key(opener) => {
      tab.click("Practice")
      tab.press_in("Rail", opener)
      tab.press("escape")
      tab.click("Leave")
    }
    :event(name, target) => tab.fire_event(css(target), name)
    :command_key => tab.press("meta")
  }
}

test "wherever a key is let go, the next look waits, and the keys still steer" {
  set_time_limit(2m)
  openers = ["space", "enter", "f4", "alt+down", "up"].map(it => Hiding.menu_by_key(it))
  events = [
    ("contextmenu", "canvas"), ("contextmenu", "h1"), ("dragstart", "h1"), ("pagehide", "main"),
  ].map(((name, target)) => Hiding.event(name, target))
  hidings = [Hiding.plain_sight, :question, :log_menu, :command_key] + openers + events

  tab = resume_after(6)
  tab.resize(390, 400)
  tab.store(:local, "logbook", log_of(leaning_dives()))
  tab.click("Leave")
  tab.key_down("a")
  let_go_in(tab, "a", hidings[each(0..hidings.size)])
  tab.click("Resume at sighting 7")
  wait(400ms)
  expect text_of(tab, ".dials dd") == "0 cm|6.0 s"
  tab.key_down("right")
  wait(2s)
  expect text_of(tab, ".sway") == "40 cm"
}
