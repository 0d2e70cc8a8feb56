import test_tabs { wait }
import ./pixels { extent_around, is_amber, is_diver, is_octopus, is_pale, row_with, stage }
import ./playing { open_dive, sway, text_of }

with test_tabs

test "the octopus is drawn at the guessed size, on the diver's scale" {
  tab = open_dive()
  sway(tab, 10)
  for (notch, words, in_divers) in [("35", "1 m", 0.5), ("85", "6 m", 3.0)] {
    tab.type("Its size", notch)
    wait(200ms)
    expect text_of(tab, ".guess p") == "{words} across"

    bar_y = row_with(tab, 600.0, 590.0, -1.0, is_amber)
    guess_bar = extent_around(tab, 600.0, bar_y, is_amber)
    diver_bar = extent_around(tab, 600.0, bar_y + 18.0, is_pale)
    expect (guess_bar.width() / diver_bar.width() / in_divers).is_near(1.0, 0.02)

    // The mantle is three tenths of the span wide, and its middle is 0.165 spans from its top.
    mantle_y = row_with(tab, 640.0, 0.0, 1.0, is_octopus) + 0.165 * guess_bar.width()
    mantle = extent_around(tab, 640.0, mantle_y, is_octopus)
    expect (mantle.width() / guess_bar.width()).is_near(0.3, 0.02)

    // The diver's mask ends where her bar does.
    mask_y = row_with(tab, diver_bar.right - 3.0, bar_y + 30.0, 1.0, is_diver)
    expect not is_diver(tab.color_at(stage(), diver_bar.right + 3.0, mask_y + 2.0))
  }
}
