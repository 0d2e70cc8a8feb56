// The ghost of a guess, which is an octopus's outline.
import browser
import ../rules/camera { Camera }
import ../rules/ghost { Ghost }
import ../scene/anatomy { Looks }
import ./colors
import ./octopus

pub fn paint_ghost(pen: CanvasRenderingContext2D, camera: Camera, ghost: Ghost, seconds: F64) {
  // It's painted where the camera shows it, and ripples in time with the animal.
  claim paint_outline.calls.size == 1
  claim before paint_outline(_, looks, x, y, width, time) {
    camera.shows_at(ghost.position(), x, y)
      and identical(width, ghost.width_seen_by(camera))
      and identical(looks, Looks(ghost.looks))
      and identical(time, seconds)
  }

  spot = camera.project(ghost.position())
  paint_outline(pen, Looks(ghost.looks), spot.x, spot.y, ghost.width_seen_by(camera), seconds)
}

fn paint_outline(
  pen: CanvasRenderingContext2D,
  looks: Looks,
  x: F64,
  y: F64,
  width: F64,
  seconds: F64,
) {
  arms = looks.arms.map(arm => arm.joints(seconds))
  pen.save()
  pen.translate(x, y)
  pen.scale(width, width)

  // With every part masked off, what shows is the outer half of the line around the whole.
  octopus.trace_parts(pen, looks, arms, seconds, () => {
    pen.rect(-0.6, -0.6, 1.2, 1.2)
    pen.clip(:evenodd)
  })

  thickness = (width / 150.0).clamp(1.5, 2.5)
  pen.line_join = :round
  pen.line_width = 2.0 * thickness / width
  pen.stroke_style = colors.guess
  octopus.trace_parts(pen, looks, arms, seconds, () => pen.stroke())
  pen.restore()
}
