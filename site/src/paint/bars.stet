import browser

// A dimension line, with a mark at each end. `x` is its middle.
pub fn paint_bar(pen: CanvasRenderingContext2D, x: F64, y: F64, width: F64, color: Str) {
  (left, right) = (x - width / 2.0, x + width / 2.0)
  pen.fill_style = color
  pen.fill_rect(left, y - 1.5, width, 3)
  pen.fill_rect(left, y - 7.0, 2, 14)
  pen.fill_rect(right - 2.0, y - 7.0, 2, 14)
}
