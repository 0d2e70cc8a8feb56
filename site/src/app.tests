import test_tabs { BrowserTab, css, wait }
import ./pixels { octopus_along, stage }
import ./playing { fire, hold, look_left, open_page, open_practice, resume_after, slide, sway }

with test_tabs

test "the example in README.md runs as it's shown" {
  set_time_limit(2m)
  tab = open_page()
  tab.click("Dive")
  hold(tab, "left", 7s)
  tab.press("enter")
  wait(1s)
  expect tab.texts(css(".truth p")) == [
    "It's 91 cm across. You said 1.7 m, which is 87% too big.",
    "Your 40 cm of sway shifted it 44% of its width. At 1.7 m, it would have shifted 24%.",
  ]
}

// Where the three heads are, from left to right.
fn three_heads(tab: BrowserTab) -> List<F64> {
  y = tab.bounding_box(stage()).height / 2.0 - 95.0
  var heads = List<F64>(), from = 0.0
  for _ in 0..3 {
    head = octopus_along(tab, y, from: from)
    heads.push(head.middle())
    from = head.right + 70.0
  }

  heads
}

test "the opening scene sways until it's dragged, and a third of the size shifts three times as far" {
  tab = open_page()
  wait(200ms)
  at_first = three_heads(tab)
  wait(800ms)
  expect three_heads(tab)[0] < at_first[0] - 20.0

  tab.point_at(stage(), 600.0, 100.0)
  tab.pointer_down()
  tab.point_at(stage(), 580.0, 100.0)
  wait(1s)
  before = three_heads(tab)
  tab.point_at(stage(), 436.0, 100.0)
  wait(1s)
  after = three_heads(tab)

  // That's a slide of 18 cm, and each animal is 305 pixels wide.
  expect (after[0] - before[0]).is_near(305.0 * 18.0 / 60.0, 2.5)
  expect (after[1] - before[1]).is_near(305.0 * 18.0 / 180.0, 2.5)
  expect (after[2] - before[2]).is_near(305.0 * 18.0 / 540.0, 2.5)
}

test "with reduced motion, the opening scene keeps still until it's moved" {
  tab = open_page(is_calm: true)
  wait(200ms)
  at_first = three_heads(tab)
  wait(1s)
  expect three_heads(tab) == at_first
  tab.key_down("left")
  wait(200ms)
  expect three_heads(tab)[0] > at_first[0] + 20.0
}

test "the opening scene glides in from where the last measuring left the camera" {
  (tab, is_moved_on) = (resume_after(6, is_calm: true), each(false, true))
  sway(tab, 10)
  fire(tab)
  slide(tab, 40)
  if is_moved_on { tab.click("Next sighting") }
  tab.click("Leave")
  wait(200ms)
  at_first = three_heads(tab)
  wait(2s)
  expect three_heads(tab)[0] > at_first[0] + 20.0
}

fn fits(tab: BrowserTab, height: Int) -> Bool {
  console = tab.bounding_box(css(".console"))
  console.y + console.height <= F64(height) + 1.0 and not tab.overflows_horizontally(css("html"))
}

test "every screen fits a phone, upright or on its side" {
  set_time_limit(2m)
  for (width, height) in [(360, 640), (800, 370)] {
    tab = resume_after(8)
    tab.resize(width, height)
    wait(400ms)
    expect fits(tab, height)
    look_left(tab)
    expect fits(tab, height)
    fire(tab)
    expect fits(tab, height)
    tab.click("Surface")
    expect not tab.overflows_horizontally(css("html"))
    tab.click(css(".brand"))
    expect fits(tab, height)
    tab.close()
  }
}

test "random clicks and keys don't break the page" {
  set_time_limit(3m)
  tab = resume_after(8)
  tab.run_random_steps(40)
}

test "random clicks and keys don't break practice" {
  set_time_limit(3m)
  open_practice().run_random_steps(40)
}
