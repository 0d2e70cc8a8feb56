// A sighting has to fit its window, since nobody can scroll while they sway.
import test_tabs { BoundingBox, BrowserTab, css, wait }
import ./pixels { is_green, is_octopus, stage }
import ./playing { fire, resume_after, sway }

with test_tabs

test "on a small phone on its side, a look opens with the animal in view" {
  tab = resume_after(5)
  tab.click("Leave")
  tab.resize(568, 320)
  tab.click("Resume at sighting 6")
  wait(200ms)
  canvas = tab.bounding_box(stage())
  expect canvas.y >= 0.0 and canvas.y + canvas.height <= 320.0
}

// These are the smallest that are catered for, and both sides of each change of layout.
const widths = [320, 360, 575, 576, 831, 832, 1280]
const heights = [256, 320, 400, 511, 512, 800]

fn is_inside(part: BoundingBox, whole: BoundingBox) -> Bool {
  whole.x - 1.0 <= part.x
    and part.x + part.width <= whole.x + whole.width + 1.0
    and whole.y - 1.0 <= part.y
    and part.y + part.height <= whole.y + whole.height + 1.0
}

// The windows that can't show the water and the whole console together, or that crowd the console.
fn misfits(tab: BrowserTab) -> List<(Int, Int)> {
  var found = List<(Int, Int)>()
  for width in widths {
    for height in heights {
      tab.resize(width, height)
      (canvas, console) = (tab.bounding_box(stage()), tab.bounding_box(css(".console")))
      parts = tab.bounding_boxes(css(".console > :not(.fuse)"))
      fits = canvas.height >= 128.0
        and canvas.height + console.height <= F64(height)
        and parts.all(
          part => is_inside(part, console) and parts.count(it => it.overlaps(part)) == 1
        )
        and not tab.overflows_horizontally(css("html"))
      if not fits { found.push((width, height)) }
    }
  }

  found
}

test "at each step of a sighting, every window shows the water and the console together" {
  set_time_limit(3m)
  tab = resume_after(5)
  expect misfits(tab) == []
  tab.key_down("left")
  wait(6400ms)
  tab.key_up("left")
  expect misfits(tab) == []
  fire(tab)
  expect misfits(tab) == []
}

// The animal is 1 m across, and the rulers have unrolled.
fn open_truth() -> BrowserTab {
  tab = resume_after(0)
  sway(tab, 10)
  fire(tab)
  wait(1s)
  tab
}

test "on a wide phone on its side, the two dots show, with skin between them" {
  tab = open_truth()
  tab.resize(960, 312)
  wait(200ms)

  // The canvas is 176 pixels high, and a centimeter of the animal covers two.
  for x in [470.0, 490.0] { expect is_green(tab.color_at(stage(), x, 48.0)) }
  expect is_octopus(tab.color_at(stage(), 480.0, 48.0))
}
