import test_tabs { css }
import ./playing { open_log }
import ./samples { dives_guessing, leaning_dives }

with test_tabs

fn leans_after(dives: [Text]) -> List<Text> {
  tab = open_log(dives)
  found = tab.texts(css(".leans p"))
  tab.close()
  found
}

test "the log names each lean, nearest first" {
  far = "You tend to call far animals 25% too small"
  expect leans_after(leaning_dives()) == ["You tend to call near animals 40% too big", far]
  expect leans_after(leaning_dives(first_guess: 110)) == [far]
}

test "each lean has a button that opens practice at its distance" {
  tab = open_log(leaning_dives())
  expect tab.texts(css(".lean button")) == ["Practice near animals", "Practice far animals"]
  for (button, distance) in [("Practice near animals", "near"), ("Practice", "any")] {
    tab.click(button)
    expect tab.value("Distance") == distance
    tab.click("Leave")
  }
}

test "a lean takes three dives that can be read" {
  for dives in [leaning_dives()[..2] + ["null"], leaning_dives()[..1] + ["null", "7"]] {
    expect leans_after(dives) == ["Three dives will show whether you lean"]
  }
}

// This many middle animals are called 1.6 m, 1.5 m and 2 m, and all the others are called right.
fn middle_guesses(short: Int, shorter: Int, right: Int) -> List<Text> {
  middle = List.filled(short, 160) + List.filled(shorter, 150) + List.filled(right, 200)
  dives_guessing(List.filled(middle.size, 100), middle, List.filled(middle.size, 400))
}

test "three calls in four make a lean, and its figure is their median" {
  expect leans_after(middle_guesses(5, 5, 2)) == ["You tend to call middle animals 23% too small"]
  expect leans_after(middle_guesses(4, 5, 3)) == ["You tend to call middle animals 25% too small"]
  expect leans_after(middle_guesses(4, 4, 4)) == ["You don't lean either way"]
}

test "a lean comes from the last five dives" {
  // Twelve in fifteen lean. With a sixth dive it would be twelve in eighteen.
  expect leans_after(middle_guesses(0, 0, 6) + middle_guesses(12, 0, 0))
    == ["You tend to call middle animals 20% too small"]

  // Eleven in fifteen don't. Without the fifth dive it would be eleven in twelve.
  expect leans_after(middle_guesses(0, 0, 3) + middle_guesses(11, 0, 1))
    == ["You don't lean either way"]
}

test "the headline's explanation is folded away until it's asked for" {
  (tab, explanation) = (open_log(leaning_dives()), "A good call is within 25% of the real size.")
  expect not tab.has_text(css("main"), explanation)
  tab.click("How this is worked out")
  expect tab.has_text(css("main"), explanation)
}
