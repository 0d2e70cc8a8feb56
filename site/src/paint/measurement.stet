// The truth, painted over the scene: the laser dots, and a ruler that's marked in their gaps.
import browser
import math { tau }
import ../rules/call { Call }
import ../rules/camera { Camera, Spot }
import ../rules/lasers { Beam, dot_gap }
import ../rules/timeline { Timeline }
import ../scene/frame { Frame }
import ../scene/markings { dots_label_rise, guess_bar_rise, guess_label_rise }
import ../wording
import ./bars
import ./colors
import ./easel

pub fn paint_measurement(
  pen: CanvasRenderingContext2D,
  frame: Frame,
  camera: Camera,
  call: Call,
  timeline: Timeline,
) {
  // Once the beams have landed, there are two dots, each where the camera shows a beam's end.
  spec beams = lasers.beams_at(call.animal)
  claim paint_dot.calls.size == if timeline.has_landed() { 2 } else { 0 }
  claim before paint_dot(_, spot, _) {
    camera.shows_at(if paint_dot called { beams.1.dot } else { beams.0.dot }, spot.x, spot.y)
  }

  // Green figures are true ones, and the only other is the player's guess.
  claim before easel.write(_, text, _, _, color, _) {
    if color == colors.truth {
      text == "10 cm" or text == wording.length(call.animal.span)
    } else {
      text == "You said {wording.length(call.guess)}"
    }
  }

  (left, right) = lasers.beams_at(call.animal)
  for beam in [left, right] { paint_beam(pen, camera, beam, timeline.beam_progress()) }
  if not timeline.has_landed() { return }

  (left_dot, right_dot) = (camera.project(left.dot), camera.project(right.dot))
  gap = right_dot.x - left_dot.x
  for dot in [left_dot, right_dot] { paint_dot(pen, dot, (0.3 * gap).clamp(1.2, 4.5)) }
  easel.write(
    pen,
    "{dot_gap} cm",
    left_dot.x + gap / 2.0,
    left_dot.y - dots_label_rise,
    colors.truth,
    size: 13,
  )
  paint_rulers(pen, frame, camera, call, timeline.ruler_progress())
}

// A beam is a thin rod in the same water, so it narrows with distance.
fn paint_beam(pen: CanvasRenderingContext2D, camera: Camera, beam: Beam, progress: F64) {
  (from, to) = (camera.project(beam.from), camera.project(beam.dot))
  (x, y) = (from.x + (to.x - from.x) * progress, from.y + (to.y - from.y) * progress)
  pen.begin_path()
  pen.move_to(from.x - 0.14 * from.scale, from.y)
  pen.line_to(x - 0.5, y)
  pen.line_to(x + 0.5, y)
  pen.line_to(from.x + 0.14 * from.scale, from.y)
  pen.fill_style = "rgb(109 255 168 / {if progress < 1.0 { 0.7 } else { 0.26 }})"
  pen.fill()
}

// The dark rim keeps two dots apart when they're only a few pixels from each other.
pub fn paint_dot(pen: CanvasRenderingContext2D, dot: Spot, radius: F64) {
  for (size, color) in [(1.6, "rgb(0 50 25 / 0.7)"), (1.0, colors.truth)] {
    pen.begin_path()
    pen.arc(dot.x, dot.y, size * radius, 0, tau)
    pen.fill_style = color
    pen.fill()
  }
}

fn paint_rulers(
  pen: CanvasRenderingContext2D,
  frame: Frame,
  camera: Camera,
  call: Call,
  progress: F64,
) {
  spot = camera.project(call.animal.position())
  width = call.animal.width_seen_by(camera)
  left = spot.x - width / 2.0
  y = markings.ruler_y(frame, camera, call.animal)

  bars.paint_ruler(pen, left, y, width * progress, F64(dot_gap) * spot.scale, colors.truth)
  pen.global_alpha = progress
  easel.write(pen, wording.length(call.animal.span), left + width + 38.0, y, colors.truth, size: 18)
  bars.paint_bar(pen, frame, spot.x, y - guess_bar_rise, F64(call.guess) * spot.scale, colors.guess)
  easel.write(
    pen,
    "You said {wording.length(call.guess)}",
    spot.x,
    y - guess_label_rise,
    colors.guess,
  )
  pen.global_alpha = 1
}
