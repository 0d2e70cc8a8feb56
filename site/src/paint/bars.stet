import browser
import ../scene/frame { Frame }

const arrowhead_length = 14.0

// A dimension line, with a mark at each end, or an arrowhead where the frame cuts it off. `x` is
// its middle.
pub fn paint_bar(
  pen: CanvasRenderingContext2D,
  frame: Frame,
  x: F64,
  y: F64,
  width: F64,
  color: Str,
) {
  pen.fill_style = color
  left = paint_end(pen, frame, x - width / 2.0, y, -1.0)
  right = paint_end(pen, frame, x + width / 2.0, y, 1.0)
  pen.fill_rect(left, y - 1.5, right - left, 3)
}

// `side` is -1 for the left end and 1 for the right. Returns where the line meets this end.
fn paint_end(pen: CanvasRenderingContext2D, frame: Frame, x: F64, y: F64, side: F64) -> F64 {
  if side * x <= frame.width / 2.0 {
    pen.fill_rect(x, y - 7.0, -2.0 * side, 14)
    return x
  }

  tip = side * frame.width / 2.0
  base = tip - side * arrowhead_length
  pen.begin_path()
  pen.move_to(tip, y)
  pen.line_to(base, y - 8.0)
  pen.line_to(base, y + 8.0)
  pen.fill()
  base + side
}

// A surveyor's rod, with stripes that are `stripe` pixels long.
pub fn paint_ruler(
  pen: CanvasRenderingContext2D,
  left: F64,
  y: F64,
  width: F64,
  stripe: F64,
  color: Str,
) {
  pen.fill_style = color
  pen.fill_rect(left, y - 5.0, width, 10)
  pen.fill_style = "#06301d"
  for i in 1..(width / stripe).ceil().to_int_clamped(1, 100) by 2 {
    from = F64(i) * stripe
    pen.fill_rect(left + from, y - 3.0, max(min(stripe, width - from - 1.0), 0.0), 6)
  }
}
