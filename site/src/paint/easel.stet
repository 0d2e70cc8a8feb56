import browser
import ../scene/frame { Frame }

const font_family = `-apple-system, "Segoe UI", Roboto, Arial, sans-serif`

// Sizes a canvas to its box, and returns its pen, set to draw in CSS pixels from the middle.
pub fn prepare(canvas: HTMLCanvasElement) -> (CanvasRenderingContext2D, Frame)? {
  pen = try canvas.get_context("2d")
  frame = Frame { width: F64(canvas.client_width), height: F64(canvas.client_height) }
  if frame.width == 0.0 or frame.height == 0.0 { return none }

  // Beyond twice the density, a phone does much more work for little that shows.
  density = min(window.device_pixel_ratio, 2.0)
  width = (frame.width * density).round().to_int_clamped(1, 16_000)
  height = (frame.height * density).round().to_int_clamped(1, 16_000)
  if canvas.width != width { canvas.width = width }
  if canvas.height != height { canvas.height = height }

  pen.set_transform(density, 0, 0, density, F64(width) / 2.0, F64(height) / 2.0)
  (pen, frame)
}

pub fn fill_frame(pen: CanvasRenderingContext2D, frame: Frame) {
  pen.fill_rect(-frame.width / 2.0, -frame.height / 2.0, frame.width, frame.height)
}

// Writes centered text, with a dark edge that keeps it readable over anything.
pub fn write(pen: CanvasRenderingContext2D, text: Str, x: F64, y: F64, color: Str, size: Int = 14) {
  pen.font = "600 {size}px {font_family}"
  pen.text_align = :center
  pen.text_baseline = :middle
  pen.line_join = :round
  pen.line_width = 4
  pen.stroke_style = "rgb(4 16 27 / 0.7)"
  pen.stroke_text(text, x, y)
  pen.fill_style = color
  pen.fill_text(text, x, y)
}
