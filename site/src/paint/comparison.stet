// The picture in which the player sets a size. It's told the guess, and never the real size.
import browser
import ../scene/anatomy { Looks, ample_height, ample_reach_below }
import ../scene/frame { Frame }
import ../wording
import ./bars
import ./colors
import ./diver
import ./easel
import ./octopus

// The pixels between the octopus and the diver, which hold their two bars.
const gap = 62.0

pub fn paint_comparison(
  pen: CanvasRenderingContext2D,
  frame: Frame,
  looks: Looks,
  guess: Int,
  seconds: F64,
) {
  claim before easel.write(_, text, _, _, color, _) {
    text
      == if color == colors.guess { wording.length(guess) } else { "Diver, {wording.length(200)}" }
  }

  scale = scale_to_fit(frame, guess)
  width = F64(guess) * scale
  diver_height = 2.0 * diver.half_height * scale
  bars_y = (ample_height * width - diver_height) / 2.0
  octopus_y = bars_y - gap / 2.0 - ample_reach_below * width

  paint_grid(pen, frame, 50.0 * scale, bars_y)
  octopus.paint_octopus(pen, looks, 0.0, octopus_y, width, seconds)
  bars.paint_bar(pen, frame, 0.0, bars_y - 9.0, width, colors.guess)
  easel.write(pen, wording.length(guess), 0.0, bars_y - 25.0, colors.guess, size: 16)
  bars.paint_bar(pen, frame, 0.0, bars_y + 9.0, F64(diver.length) * scale, colors.text)
  easel.write(pen, "Diver, {wording.length(diver.length)}", 0.0, bars_y + 25.0, colors.text)
  diver.paint_diver(pen, 0.0, bars_y + gap / 2.0 + 4.0 + diver_height / 2.0, scale)
}

// Pixels to the centimeter. The view backs away smoothly as the guess grows, so that both fit.
fn scale_to_fit(frame: Frame, guess: Int) -> F64 {
  room = F64(guess).hypot(F64(diver.length))
  height = ample_height * room + 2.0 * diver.half_height
  min(0.92 * frame.width / room, max(frame.height - gap - 24.0, 10.0) / height)
}

fn paint_grid(pen: CanvasRenderingContext2D, frame: Frame, spacing: F64, through_y: F64) {
  pen.fill_style = "#071b2c"
  easel.fill_frame(pen, frame)
  pen.fill_style = "rgb(120 190 235 / 0.09)"
  lines = (max(frame.width, frame.height) / spacing).to_int_clamped(0, 200)
  for i in -lines..=lines {
    pen.fill_rect(F64(i) * spacing - 0.5, -frame.height / 2.0, 1, frame.height)
    pen.fill_rect(-frame.width / 2.0, through_y + F64(i) * spacing - 0.5, frame.width, 1)
  }
}
