import test_tabs { BrowserTab }
import ./pixels { stage }
import ./playing {
  is_waiting, open_dive, open_page, reload, resume, resume_after, skip, slide, start_over,
  unfinished_dive,
}
import ./samples { bookmark_of, dive_after }

with test_tabs

test "each dive has new animals, so their sizes can't be learned by heart" {
  tab = open_dive()
  var animals = Set<Animal>()
  for is_reloaded in [false, true, false] {
    slide(tab, 4)
    tab.click("Leave")
    for sighting in unfinished_dive(tab).sightings { animals.add(sighting.animal) }
    if is_reloaded { reload(tab) }
    start_over(tab)
  }

  expect animals.size == 27
}

test "each skip is a draw of its own, so five copies of a dive go five ways" {
  set_time_limit(2m)
  tabs = List.filled_by(5, _ => open_page(bookmark: bookmark_of(dive_after(2), sway: 10)))
  for tab in tabs {
    resume(tab, 3)
    skip(tab)
  }

  dives = tabs.map(tab => unfinished_dive(tab))
  expect dives.all(one => one.skips_used() == 1 and dives.count(other => other == one) == 1)
}

// A speck only lightens the water, so this is the darkest pixel of a patch above the animal.
fn water_light(tab: BrowserTab) -> Int {
  patch =
    List.filled_by(100, i => tab.color_at(stage(), F64(595 + 10 * (i % 10)), F64(100 + i / 10)))
  patch.map(color => color.r + color.g + color.b).min() else panic("the patch has pixels")
}

test "the water darkens as the dive goes on, and a skip leaves it as it was" {
  set_time_limit(2m)
  tabs = [0, 4, 8].map(answers => resume_after(answers))
  light = tabs.map(tab => water_light(tab))
  expect light[0] > light[1] > light[2]
  slide(tabs[2], 4)
  skip(tabs[2])
  expect is_waiting(tabs[2]) and water_light(tabs[2]) == light[2]
}
