import test_tabs { css, wait }
import ./pixels { stage }
import ./playing { open_dive, resume_after, slide, sway, text_of }
import ./scene/snow

with test_tabs

test "the clock waits for the first move, and the look lasts six seconds" {
  tab = open_dive()
  wait(8s)
  expect text_of(tab, ".dials dd") == "0 cm|6.0 s"
  slide(tab, 4)
  expect text_of(tab, ".dials dd") == "4 cm|5.0 s"
  slide(tab, -7)
  wait(3800ms)
  expect text_of(tab, ".dials dd") == "7 cm|0.2 s"
  wait(400ms)
  expect tab.has_text(css(".sizing"), "You swayed 7 cm.")
}

test "the clock stops while the tab is hidden" {
  tab = open_dive()
  slide(tab, 4)
  tab.hide()
  wait(1m)
  tab.show()
  wait(400ms)
  expect tab.is_visible(css(".look"))
}

test "Enter gives the guess" {
  tab = open_dive()
  sway(tab, 10)
  tab.press("enter")
  expect not tab.is_visible(css(".sizing"))
}

// With reduced motion the specks don't drift. A sighting's number is the seed of its snow.
test "the specks shift by the same camera as the animal, each by its own distance" {
  tab = resume_after(0, is_calm: true)
  slide(tab, 50)

  var checked = List<F64>()
  for speck in snow.scatter(1) {
    // The camera is at the short rail's stop, and its focal length is three animals wide.
    (at, scale) = (speck.position(0.0), 3.0 * 0.62 * 596.0 / speck.start.z)
    (x, y) = (640.0 + (at.x - 5.0) * scale, 298.0 + at.y * scale)
    is_in_the_clear = 5.0 < x < 400.0 and 5.0 < y < 590.0
    if is_in_the_clear and speck.brightness > 0.55 and speck.radius * scale > 1.4 {
      expect tab.color_at(stage(), x, y).r > 60
      checked.push(at.z)
    }
  }

  expect checked.any(z => z < 100.0) and checked.any(z => z > 500.0)
}

test "the animal hides the specks behind it, and not those in front" {
  tab = resume_after(0, is_calm: true)
  var shown = List<F64>(), hidden = List<F64>()
  for speck in snow.scatter(1) {
    (at, scale) = (speck.position(0.0), 3.0 * 0.62 * 596.0 / speck.start.z)
    (x, y) = (640.0 + at.x * scale, 298.0 + at.y * scale)
    if (x - 640.0).hypot(y - 230.0) > 48.0 or speck.radius * scale < 1.0 { continue }

    // A speck makes the red skin less red.
    color = tab.color_at(stage(), x, y)
    if color.r - color.g < 100 { shown.push(at.z) } else { hidden.push(at.z) }
  }

  expect not shown.is_empty() and shown.all(z => z < 300.0)
  expect not hidden.is_empty() and hidden.all(z => z > 300.0)
}

test "a slide brings specks in front of a far animal that would be behind a near one" {
  tab = resume_after(8, is_calm: true)
  slide(tab, -50)

  // The camera is at the long rail's stop, and the animal is 9 m away.
  focal_length = 3.0 * 0.62 * 596.0
  mantle_x = 640.0 + 40.0 * focal_length / 900.0
  var shown = List<F64>()
  for speck in snow.scatter(9).filter(speck => speck.start.z < 900.0) {
    (at, scale) = (speck.position(0.0), focal_length / speck.start.z)
    (x, y) = (640.0 + (at.x + 40.0) * scale, 298.0 + at.y * scale)
    if (x - mantle_x).hypot(y - 230.0) > 48.0 or speck.radius * scale < 1.0 { continue }
    color = tab.color_at(stage(), x, y)
    expect color.r - color.g < 50
    shown.push(at.z)
  }

  expect shown.any(z => z > 150.0)
}
