// The small things on the canvas, which have to stay readable.
import test_tabs { BrowserTab, TestColor, wait }
import ./pixels { is_amber, is_green, is_octopus, stage }
import ./playing { fire, hold, look_left, open_sighting, resume_after }
import ./samples { dive_after }

with test_tabs

// At 390 by 800, the canvas is 500 pixels high, and every animal is 187 wide.
const guess_bar_y = 143.0

// Opens a dive of these sizes on a phone, at the sighting with this number, and sets a guess.
fn size_on_a_phone(number: Int, notch: Int) -> BrowserTab {
  sizes = [50, 200, 600, 100, 150, 500, 80, 250, 300]
  tab = open_sighting(dive_after(number - 1, sizes: sizes), number)
  tab.resize(390, 800)
  look_left(tab)
  tab.type("Its size", "{notch}")
  tab
}

fn measure(tab: BrowserTab) {
  fire(tab)
  wait(2s)
}

// An arrowhead widens from its tip at the canvas's edge, and then gives way to the thin bar.
fn arrowheads(tab: BrowserTab) -> List<Bool> {
  [(0.0, 1.0), (389.0, -1.0)].map(((edge, inward)) => {
    heights = [3.0, 8.0, 13.0, 20.0].map(step => {
      List
        .filled_by(20, i => tab.color_at(stage(), edge + inward * step, guess_bar_y + F64(i - 10)))
        .count(is_amber)
    })

    0 < heights[0] < heights[1] < heights[2] and 0 < heights[3] <= 3
  })
}

test "a guess of 9 m for a 50 cm animal has an arrowhead at both sides" {
  tab = size_on_a_phone(1, 100)
  measure(tab)
  expect arrowheads(tab) == [true, true]
}

test "a guess's bar has an arrowhead only at a side where it's cut" {
  // A guess of 80 cm is 300 pixels long, and fits until the camera slides.
  tab = size_on_a_phone(1, 25)
  measure(tab)
  expect arrowheads(tab) == [false, false]
  for x in [46.0, 343.0] { expect is_amber(tab.color_at(stage(), x, guess_bar_y - 5.0)) }

  for (key, cut) in [("left", [false, true]), ("right", [true, false])] {
    hold(tab, key, 2s)
    expect arrowheads(tab) == cut
  }
}

// The inset's dots are here, to the right of the animal, with their label above them.
const inset_x = 329.0
const inset_y = 220.0

fn has_inset(tab: BrowserTab) -> Bool {
  [-14.0, 14.0].all(side => is_green(tab.color_at(stage(), inset_x + side, inset_y)))
    and [-28.0, 0.0, 28.0].all(side => is_octopus(tab.color_at(stage(), inset_x + side, inset_y)))
}

test "a 6 m animal has an inset once the dots have landed, and they're still on its body" {
  tab = size_on_a_phone(3, 49)
  tab.click("Fire the lasers")
  wait(400ms)
  expect tab.is_visible("Measuring…") and not is_octopus(tab.color_at(stage(), inset_x, inset_y))
  wait(2s)
  expect has_inset(tab)
  label = List.filled_by(40, i => tab.color_at(stage(), inset_x + F64(i - 20), inset_y - 19.0))
  expect label.count(is_green) >= 5

  for x in [193.0, 196.0] { expect is_green(tab.color_at(stage(), x, 212.0)) }
  for x in [185.0, 205.0] { expect is_octopus(tab.color_at(stage(), x, 212.0)) }
}

test "dots that are well apart have no inset" {
  // On the 2 m animal, they're 9 pixels apart.
  tab = size_on_a_phone(each(1, 2), 49)
  measure(tab)
  expect not has_inset(tab)
}

fn is_dark(color: TestColor) -> Bool { color.r < 70 and color.g < 50 }
fn is_eye_white(color: TestColor) -> Bool { color == TestColor { r: 255, g: 230, b: 163, a: 255 } }

test "a blink closes the eye with a lid of skin, and leaves a dark line where the lids meet" {
  set_time_limit(2m)
  tab = resume_after(3)
  wait(4600ms)
  tab.set_frame_rate(50)

  // In the tests' window, this column goes down through the middle of the right eye.
  var has_opened = false, has_shut = false
  for _ in 0..25 {
    wait(20ms)
    column = List.filled_by(20, i => tab.color_at(stage(), 671.0, 272.0 + F64(i)))
    expect column.any(is_dark)
    if column.any(is_eye_white) {
      has_opened = true
    } else if column[..10].all(is_octopus) and column.count(is_dark) <= 4 {
      has_shut = true
    }
  }

  expect has_opened and has_shut
}
