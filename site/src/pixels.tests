// Reads the canvas back, as a player's eye would.
import test_tabs { BrowserTab, TestColor, css }

pub fn stage() -> Text { css("canvas.stage") }

// The water and the specks are bluish, and only an octopus is mostly red.
pub fn is_octopus(color: TestColor) -> Bool { color.r > color.g + 12 and color.r > 90 }

pub fn is_amber(color: TestColor) -> Bool {
  color.r > 245 and 190 < color.g < 210 and 77 < color.b < 97
}

pub fn is_pale(color: TestColor) -> Bool { color.r > 150 and color.g > 170 and color.b > 180 }

pub fn is_green(color: TestColor) -> Bool { color.g > 225 and color.r < 140 and color.b < 200 }

// This takes in her dark body too, since the outline of a small diver is under a pixel wide.
pub fn is_diver(color: TestColor) -> Bool { color.b >= 68 }

// Starting from a place on something, finds the last one that's still on it.
fn last_inside(from: F64, direction: F64, is_inside: fn(F64) -> Bool) -> F64 {
  var inside = from
  for stride in [16.0, 4.0, 1.0] {
    while is_inside(inside + direction * stride) { inside += direction * stride }
  }

  inside
}

// Starting from a point on something, finds where it ends to the left (-1) or to the right (1).
pub fn edge(
  tab: BrowserTab,
  x: F64,
  y: F64,
  direction: F64,
  is_inside: fn(TestColor) -> Bool,
) -> F64 {
  last_inside(x, direction, at => is_inside(tab.color_at(stage(), at, y)))
}

pub data Extent { left: F64, right: F64 }

pub fn Extent.middle(self) -> F64 { (@left + @right) / 2.0 }
pub fn Extent.width(self) -> F64 { @right - @left }

// A speck in front of an octopus hides up to 12 pixels of it, so these look past one on both sides.
// That can't make a mantle seem any larger, if the middle line is where it's widest.
const past_a_speck = [0.0, -4.0, 4.0, -8.0, 8.0]

// The first mantle that a row of pixels crosses, from `from` rightward.
pub fn octopus_along(tab: BrowserTab, y: F64, from: F64 = 0.0) -> Extent {
  var x = from
  while not has_octopus_near(tab, x, y) { x += 40.0 }
  Extent {
    left: last_inside(x, -1.0, at => has_octopus_near(tab, at, y)),
    right: last_inside(x, 1.0, at => has_octopus_near(tab, at, y)) + 1.0,
  }
}

// How far down a mantle's middle is. Its top rises as it breathes, in proportion to its width.
pub fn mantle_height(tab: BrowserTab, across: Extent, y: F64) -> F64 {
  top = last_inside(y, -1.0, at => {
    past_a_speck.any(offset => is_octopus(tab.color_at(stage(), across.middle() + offset, at)))
  })

  top + across.width() / 2.0 * 0.165 / 0.145
}

fn has_octopus_near(tab: BrowserTab, x: F64, y: F64) -> Bool {
  past_a_speck.any(offset => is_octopus(tab.color_at(stage(), x, y + offset)))
}

// Goes along a column of pixels, two at a time, until it meets something.
pub fn row_with(
  tab: BrowserTab,
  x: F64,
  from: F64,
  direction: F64,
  is_wanted: fn(TestColor) -> Bool,
) -> F64 {
  var y = from
  while not is_wanted(tab.color_at(stage(), x, y)) { y += 2.0 * direction }
  y
}

pub fn extent_around(tab: BrowserTab, x: F64, y: F64, is_inside: fn(TestColor) -> Bool) -> Extent {
  Extent { left: edge(tab, x, y, -1.0, is_inside), right: edge(tab, x, y, 1.0, is_inside) + 1.0 }
}

// In the tests' window, every animal is this wide, and this row crosses the middle of its mantle.
pub const animal_width = 369.5
pub const mantle_y = 224.0

// Where the ghost's mantle, the animal's and the two dots are, from left to right.
pub data Crossing { ghost: Extent?, mantle: Extent?, dots: Extent? }

pub fn cross_mantles(tab: BrowserTab) -> Crossing {
  // This passes under the dots, which would hide the ghost's line.
  row = row_of(tab, 190, 1090, mantle_y + 9.0)

  // Skin is redder than the ghost, even where its line fades into the water.
  mantle = extent_in(row, color => is_octopus(color) and 100 * color.g < 74 * color.r)
  from = (mantle?.left else 0.0).to_int_clamped(0, 1000)
  dots = extent_in(row_of(tab, from, from + 110, mantle_y), is_green)
  Crossing { ghost: extent_in(row, is_amber), mantle, dots }
}

fn row_of(tab: BrowserTab, from: Int, to: Int, y: F64) -> List<(F64, TestColor)> {
  List.filled_by(to - from, i => (F64(from + i), tab.color_at(stage(), F64(from + i), y)))
}

fn extent_in(row: [(F64, TestColor)], is_wanted: fn(TestColor) -> Bool) -> Extent? {
  places = row.filter(((_, color)) => is_wanted(color)).map(it => it.0)
  Extent { left: try places.first(), right: (try places.last()) + 1.0 }
}

// Whether it's there, and has moved left by this share of an animal's width.
pub fn has_shifted(extent: Extent?, share: F64) -> Bool {
  extent is some(found) and found.middle().is_near(640.0 - share * animal_width, 2.0)
}
