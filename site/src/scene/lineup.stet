// Sets things side by side at one scale. Widths are in centimeters, and places are in pixels.

// Even the smallest needs room for its label.
const narrowest_slot = 74.0
const gap = 10.0

// `middles` are measured from the middle of the row.
pub data Lineup { scale: F64, middles: List<F64> }

// Uses about the largest scale, up to `largest_scale`, at which they all fit in `room`.
pub fn Lineup.fitting(widths: [Int], room: F64, largest_scale: F64) -> Lineup {
  var scale = largest_scale
  while scale > 0.01 and row_width(widths, scale) > room { scale *= 0.98 }

  var left = -row_width(widths, scale) / 2.0
  var middles = List<F64>()
  for width in widths {
    middles.push(left + slot_width(width, scale) / 2.0)
    left += slot_width(width, scale)
  }

  Lineup { scale, middles }
}

fn slot_width(width: Int, scale: F64) -> F64 { max(F64(width) * scale + gap, narrowest_slot) }
fn row_width(widths: [Int], scale: F64) -> F64 { widths.sum(width => slot_width(width, scale)) }
