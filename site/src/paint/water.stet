import browser
import math { tau }
import ../rules/camera { Camera }
import ../scene/frame { Frame }
import ../scene/snow { Speck }
import ./easel

// The glow is the camera's own lamp, so it never shifts. `gloom` goes from 0 to 1 over a dive.
pub fn paint_water(pen: CanvasRenderingContext2D, frame: Frame, gloom: F64) {
  hue = 196.0 + 24.0 * gloom
  glow = pen.create_radial_gradient(
    0,
    -0.15 * frame.height,
    0,
    0,
    0,
    0.6 * frame.width.hypot(frame.height),
  )
  glow.add_color_stop(0, "hsl({hue} 72% {21.0 - 7.0 * gloom}%)")
  glow.add_color_stop(0.45, "hsl({hue + 10.0} 76% {11.0 - 3.5 * gloom}%)")
  glow.add_color_stop(1, "hsl({hue + 18.0} 70% 3%)")
  pen.fill_style = glow
  easel.fill_frame(pen, frame)
}

pub fn paint_specks(
  pen: CanvasRenderingContext2D,
  frame: Frame,
  camera: Camera,
  specks: [Speck],
  seconds: F64,
) {
  claim before paint_disc(_, x, y, _, _) {
    any speck in specks { camera.shows_at(speck.position(seconds), x, y) }
  }

  pen.fill_style = "#cdeeff"
  for speck in specks {
    spot = camera.project(speck.position(seconds))
    radius = speck.radius * spot.scale
    if spot.x.abs() - radius > frame.width / 2.0 { continue }
    if spot.y.abs() - radius > frame.height / 2.0 { continue }

    // The largest are too close to be in focus, so they're fainter and have a halo.
    is_blurred = radius > 2.2
    if is_blurred {
      paint_disc(pen, spot.x, spot.y, 1.9 * radius, 0.1 * speck.brightness)
    }

    paint_disc(pen, spot.x, spot.y, radius, speck.brightness * if is_blurred { 0.6 } else { 1.0 })
  }

  pen.global_alpha = 1
}

fn paint_disc(pen: CanvasRenderingContext2D, x: F64, y: F64, radius: F64, opacity: F64) {
  pen.global_alpha = opacity
  pen.begin_path()
  pen.arc(x, y, radius, 0, tau)
  pen.fill()
}
