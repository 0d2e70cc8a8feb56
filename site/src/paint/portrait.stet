// A group portrait of a dive's animals at their real sizes, led by the diver.
import browser
import ../rules/call { Call }
import ../scene/anatomy { Looks, ample_height, usual_reach_below }
import ../scene/frame { Frame }
import ../scene/lineup { Lineup }
import ../wording
import ./colors
import ./diver
import ./easel
import ./octopus
import ./water

const caption_height = 60.0

pub fn paint_portrait(pen: CanvasRenderingContext2D, frame: Frame, calls: [Call], seconds: F64) {
  by_size = calls.sorted_by(call => -call.animal.span)
  widths = [diver.length] + by_size.map(call => Int(call.animal.span))
  tallest = ample_height * F64(widths.max() else diver.length)
  lineup =
    Lineup.fitting(widths, frame.width - 24.0, (frame.height - caption_height - 16.0) / tallest)
  floor = frame.height / 2.0 - caption_height

  water.paint_water(pen, frame, 0.3)
  diver.paint_diver(pen, lineup.middles[0], floor - diver.half_height * lineup.scale, lineup.scale)
  easel.write(
    pen,
    "Diver, {wording.length(diver.length)}",
    lineup.middles[0],
    floor + 18.0,
    colors.text,
  )
  for i, call in by_size {
    (x, width) = (lineup.middles[i + 1], F64(call.animal.span) * lineup.scale)
    octopus.paint_octopus(
      pen,
      Looks(call.animal.looks),
      x,
      floor - usual_reach_below * width,
      width,
      seconds + F64(i),
    )
    easel.write(pen, wording.length(call.animal.span), x, floor + 18.0, colors.truth)
    easel.write(pen, "You: {wording.length(call.guess)}", x, floor + 38.0, colors.guess, size: 12)
  }
}
