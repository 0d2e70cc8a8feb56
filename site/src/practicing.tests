import test_tabs
import ./playing { measure_in_practice, open_dive, slide, unfinished_dive }

with test_tabs

test "each visit to practice has new animals, and they aren't the unfinished dive's" {
  set_time_limit(2m)
  tab = open_dive()
  slide(tab, 4)
  tab.click("Leave")
  unfinished = unfinished_dive(tab)
  var met: List<List<F64>> = [unfinished.sightings[..3].map(it => F64(it.animal.span))]
  for _ in 0..2 {
    tab.click("Practice")
    met.push(measure_in_practice(tab, 3))
    tab.click("Leave")
  }

  expect met[0] != met[1] and met[0] != met[2] and met[1] != met[2]
}
