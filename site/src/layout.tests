// A sighting has to fit its window, since nobody can scroll while they sway.
import test_tabs { wait }
import ./pixels { stage }
import ./playing { resume_after }

with test_tabs

test "on a small phone on its side, a look opens with the animal in view" {
  tab = resume_after(5)
  tab.click("Leave")
  tab.resize(568, 320)
  tab.click("Resume at sighting 6")
  wait(200ms)
  canvas = tab.bounding_box(stage())
  expect canvas.y >= 0.0 and canvas.y + canvas.height <= 320.0
}
