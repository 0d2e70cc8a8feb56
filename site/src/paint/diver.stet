// A diver's outline. She swims to the right, and her parts are in centimeters from her middle.
import browser

// From the mask to the tips of the fins.
pub const length = 200

// How far she reaches above and below her middle.
pub const half_height = 37.0

// Each part is a path, and the thickness of the line that fleshes it out.
table Part    | path: Str                                         | thickness: F64 {
  head        | "M 87 -9 L 85 -6"                                 | 20.0
  mask        | "M 93 -14 L 97.5 -13 L 97.5 -6 L 93 -5 Z"         | 5.0
  mouth       | "M 92 4 L 93 4"                                   | 7.0
  hose        | "M 92 6 C 84 20 66 -6 74 -21"                     | 2.0
  neck        | "M 82 -3 L 68 1"                                  | 11.0
  torso       | "M 66 -3 L 40 -2 L 14 -2 L 12 9 L 38 9 L 64 11 Z" | 12.0
  tank        | "M 60 -18 L 20 -16"                               | 16.0
  valve       | "M 66 -18.5 H 74 V -23"                           | 4.0
  upper_arm   | "M 63 6 L 54 29"                                  | 10.0
  forearm     | "M 54 29 L 76 33 L 85 31"                         | 7.0
  upper_thigh | "M 14 -2 L -26 0 L -26 2 L 12 8 Z"                | 11.0
  lower_thigh | "M 14 0 L -24 18 L -23 20 L 13 10 Z"              | 11.0
  shins       | "M -23 19 L -59 18 M -26 1 L -55 -17"             | 11.5
  upper_fin   | "M -55 -20 Q -72 -30 -90 -35 L -96 -20 Q -76 -17 -57 -13 Z" | 3.0
  lower_fin   | "M -60 15 Q -80 14 -98.5 17 L -96 33 Q -78 28 -60 22 Z" | 3.0
}

const glass_and_strap = "M 91 -14 L 98 -13 V -6 L 91 -5 V -8.5 L 77 -10 V -12 L 91 -11.5 Z"

// `scale` is in pixels to the centimeter.
pub fn paint_diver(pen: CanvasRenderingContext2D, x: F64, y: F64, scale: F64) {
  pen.save()
  pen.translate(x, y)
  pen.scale(scale, scale)
  pen.line_cap = :round
  pen.line_join = :round

  // A pale body, and then a slightly thinner dark one, leave just the outline of the whole.
  paint_parts(pen, "#d7ecf8", thinned_by: 0.0)
  paint_parts(pen, "#0f3047", thinned_by: min(3.6 / scale, 2.6))
  pen.fill_style = "#8fd0f0"
  pen.fill(Path2D(glass_and_strap))
  pen.restore()
}

fn paint_parts(pen: CanvasRenderingContext2D, color: Str, thinned_by: F64) {
  pen.stroke_style = color
  pen.fill_style = color
  for part in Part.all {
    if part.thickness <= thinned_by { continue }
    path = Path2D(part.path)
    pen.line_width = part.thickness - thinned_by
    pen.stroke(path)
    if part.path.ends_with("Z") { pen.fill(path) }
  }
}
