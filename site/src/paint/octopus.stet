// Paints an octopus. Below `paint_octopus`, the pen's unit is the animal's span.
import browser
import math { tau }
import ../rules/lasers { mantle_half_height, mantle_half_width, mantle_y }
import ../scene/anatomy { Joint, Looks }

const eye_x = 0.083
const eye_y = -0.045
const eye_radius = 0.029
const socket_radius = 0.039
const eye_dark = "#1d0b16"

pub fn paint_octopus(
  pen: CanvasRenderingContext2D,
  looks: Looks,
  x: F64,
  y: F64,
  width: F64,
  seconds: F64,
) {
  arms = looks.arms.map(arm => arm.joints(seconds))
  pen.save()
  pen.translate(x, y)
  pen.scale(width, width)
  pen.line_join = :round
  paint_web(pen, looks, arms)
  for i in [1, 6, 3] {
    paint_arm(pen, looks.hue, arms[i], looks.arms[i].side, shade: 11.0)
  }

  for i in [0, 7, 2, 5, 4] {
    paint_arm(pen, looks.hue, arms[i], looks.arms[i].side, shade: 0.0)
  }

  if looks.has_fins { paint_fins(pen, looks.hue, seconds) }
  paint_body(pen, looks, anatomy.breath(seconds))
  for side in [-1.0, 1.0] { paint_eye(pen, looks.hue, side, seconds) }
  pen.restore()
}

// Makes each part of its silhouette the pen's path in turn, and then calls `use_path`.
pub fn trace_parts(
  pen: CanvasRenderingContext2D,
  looks: Looks,
  arms: [List<Joint>],
  seconds: F64,
  use_path: fn(),
) {
  trace_web(pen, looks, arms)
  use_path()
  for joints in arms {
    trace_arm(pen, joints)
    use_path()
  }

  trace_mantle(pen, anatomy.breath(seconds))
  use_path()
  trace_head(pen)
  use_path()
  for side in [-1.0, 1.0] {
    trace_oval(pen, side * eye_x, eye_y, socket_radius, socket_radius)
    use_path()
    if looks.has_fins {
      trace_fin(pen, side, seconds)
      use_path()
    }
  }
}

// The arms and the head share this, so that no seam shows between them.
fn skin(pen: CanvasRenderingContext2D, hue: F64, shade: F64) -> CanvasGradient {
  gradient = pen.create_radial_gradient(-0.05, -0.27, 0, 0, -0.1, 0.62)
  gradient.add_color_stop(0, "hsl({hue + 12.0} 92% {76.0 - shade}%)")
  gradient.add_color_stop(0.22, "hsl({hue + 3.0} 78% {61.0 - shade}%)")
  gradient.add_color_stop(0.5, "hsl({hue - 4.0} 66% {50.0 - shade}%)")
  gradient.add_color_stop(1, "hsl({hue + 8.0} 76% {58.0 - shade}%)")
  gradient
}

fn paint_web(pen: CanvasRenderingContext2D, looks: Looks, arms: [List<Joint>]) {
  trace_web(pen, looks, arms)
  pen.fill_style = "hsl({looks.hue - 10.0} 58% 29%)"
  pen.fill()
}

fn trace_web(pen: CanvasRenderingContext2D, looks: Looks, arms: [List<Joint>]) {
  edge = arms.map(joints => joints[(F64(joints.size) * 0.75 * looks.webbing).to_int_clamped(0, 20)])
  pen.begin_path()
  pen.move_to(0, -0.02)
  for joint in arms[0].filter(it => it.radius >= edge[0].radius) { pen.line_to(joint.x, joint.y) }
  for i in 1..edge.size {
    (from, to) = (edge[i - 1], edge[i])
    pen.quadratic_curve_to(0.38 * (from.x + to.x), 0.38 * (from.y + to.y), to.x, to.y)
  }

  for joint in reverse arms[7].filter(it => it.radius >= edge[7].radius) {
    pen.line_to(joint.x, joint.y)
  }
}

fn paint_arm(pen: CanvasRenderingContext2D, hue: F64, joints: [Joint], side: F64, shade: F64) {
  trace_arm(pen, joints)
  pen.fill_style = skin(pen, hue, shade)
  pen.fill()

  pen.begin_path()
  for i in 4..joints.size - 6 {
    sucker = beside(joints, i, 0.55 * side)
    add_circle(pen, sucker.x, sucker.y, 0.3 * sucker.radius)
  }

  pen.fill_style = "hsl({hue + 22.0} 90% {86.0 - 2.0 * shade}%)"
  pen.fill()
}

fn trace_arm(pen: CanvasRenderingContext2D, joints: [Joint]) {
  pen.begin_path()
  for i in 0..joints.size { line_to(pen, beside(joints, i, 1.0)) }
  for i in reverse 0..joints.size { line_to(pen, beside(joints, i, -1.0)) }
}

// A point across the arm from a joint. An offset of 1 or -1 is on the arm's edge.
fn beside(joints: [Joint], i: Int, offset: F64) -> Joint {
  (before, joint, after) = (joints[max(i - 1, 0)], joints[i], joints[min(i + 1, joints.size - 1)])
  (dx, dy) = (after.x - before.x, after.y - before.y)
  reach = offset * joint.radius / dx.hypot(dy)
  Joint { ..joint, x: joint.x - dy * reach, y: joint.y + dx * reach }
}

fn line_to(pen: CanvasRenderingContext2D, joint: Joint) { pen.line_to(joint.x, joint.y) }

fn add_circle(pen: CanvasRenderingContext2D, x: F64, y: F64, radius: F64) {
  pen.move_to(x + radius, y)
  pen.arc(x, y, radius, 0, tau)
}

fn paint_fins(pen: CanvasRenderingContext2D, hue: F64, seconds: F64) {
  pen.fill_style = skin(pen, hue, 9.0)
  for side in [-1.0, 1.0] {
    trace_fin(pen, side, seconds)
    pen.fill()
  }
}

fn trace_fin(pen: CanvasRenderingContext2D, side: F64, seconds: F64) {
  flap = 0.55 + 0.3 * (1.9 * seconds).sin()
  (x, y) = (side * (0.11 + 0.06 * flap.cos()), -0.27 - 0.06 * flap.sin())
  pen.begin_path()
  pen.ellipse(x, y, 0.07, 0.038, -side * flap, 0, tau)
}

fn trace_mantle(pen: CanvasRenderingContext2D, breath: F64) {
  trace_oval(pen, 0.0, mantle_y, mantle_half_width * breath, mantle_half_height * breath)
}

fn trace_head(pen: CanvasRenderingContext2D) { trace_oval(pen, 0.0, -0.025, 0.104, 0.09) }

fn paint_body(pen: CanvasRenderingContext2D, looks: Looks, breath: F64) {
  (half_width, half_height) = (mantle_half_width * breath, mantle_half_height * breath)
  pen.fill_style = skin(pen, looks.hue, 0.0)
  trace_mantle(pen, breath)
  pen.fill()
  trace_head(pen)
  pen.fill()

  pen.begin_path()
  for it in looks.freckles {
    add_circle(pen, it.x * half_width, mantle_y + it.y * half_height, it.radius)
  }

  pen.fill_style = "hsl({looks.hue - 12.0} 70% 36% / 0.3)"
  pen.fill()

  pen.begin_path()
  pen.ellipse(0, mantle_y, 0.84 * half_width, 0.86 * half_height, 0, 3.55, 4.35)
  pen.line_cap = :round
  pen.line_width = 0.011
  pen.stroke_style = "rgb(255 244 235 / 0.45)"
  pen.stroke()
}

fn paint_eye(pen: CanvasRenderingContext2D, hue: F64, side: F64, seconds: F64) {
  (x, y) = (side * eye_x, eye_y)
  openness = min((seconds.floor_mod(5.3) - 5.1).abs() / 0.12, 1.0)
  fill_oval(pen, x, y, socket_radius, socket_radius, "hsl({hue - 4.0} 64% 45%)")
  fill_oval(pen, x, y, eye_radius, eye_radius, "#ffe6a3")
  fill_oval(pen, x - side * 0.002, y, 0.021, 0.012, eye_dark)
  fill_oval(pen, x - 0.009, y - 0.008, 0.005, 0.005, "#fff")
  if openness < 1.0 { paint_lids(pen, hue, x, y, openness) }
}

// The lids close from above and below, and meet in a dark line that curves downward.
fn paint_lids(pen: CanvasRenderingContext2D, hue: F64, x: F64, y: F64, openness: F64) {
  radius = eye_radius + 0.002
  (shut, parting) = (y + 0.8 * radius * (1.0 - openness), 2.0 * radius * openness)
  for (is_upper, bend, lightness) in [(false, shut + parting, 54), (true, shut - parting, 68)] {
    pen.begin_path()
    pen.arc(x, y, radius, 0, tau / 2.0, is_upper)
    pen.quadratic_curve_to(x, bend, x + radius, y)
    pen.fill_style = "hsl({hue + 4.0} 78% {lightness}%)"
    pen.fill()
  }

  pen.begin_path()
  pen.move_to(x - radius, y)
  pen.quadratic_curve_to(x, shut - parting, x + radius, y)
  pen.line_cap = :round
  pen.line_width = 0.008
  pen.stroke_style = eye_dark
  pen.stroke()
}

fn fill_oval(
  pen: CanvasRenderingContext2D,
  x: F64,
  y: F64,
  half_width: F64,
  half_height: F64,
  color: Str,
) {
  trace_oval(pen, x, y, half_width, half_height)
  pen.fill_style = color
  pen.fill()
}

fn trace_oval(pen: CanvasRenderingContext2D, x: F64, y: F64, half_width: F64, half_height: F64) {
  pen.begin_path()
  pen.ellipse(x, y, half_width, half_height, 0, 0, tau)
}
