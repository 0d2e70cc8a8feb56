import browser

// A dimension line, with a mark at each end. `x` is its middle.
pub fn paint_bar(pen: CanvasRenderingContext2D, x: F64, y: F64, width: F64, color: Str) {
  (left, right) = (x - width / 2.0, x + width / 2.0)
  pen.fill_style = color
  pen.fill_rect(left, y - 1.5, width, 3)
  pen.fill_rect(left, y - 7.0, 2, 14)
  pen.fill_rect(right - 2.0, y - 7.0, 2, 14)
}

// A surveyor's rod, with stripes that are `stripe` pixels long.
pub fn paint_ruler(
  pen: CanvasRenderingContext2D,
  left: F64,
  y: F64,
  width: F64,
  stripe: F64,
  color: Str,
) {
  pen.fill_style = color
  pen.fill_rect(left, y - 5.0, width, 10)
  pen.fill_style = "#06301d"
  for i in 1..(width / stripe).ceil().to_int_clamped(1, 100) by 2 {
    from = F64(i) * stripe
    pen.fill_rect(left + from, y - 3.0, max(min(stripe, width - from - 1.0), 0.0), 6)
  }
}
