// A close-up of the skin under the laser dots, for when they're too close together to tell apart.
import browser
import ../rules/animal { Animal }
import ../rules/camera { Spot }
import ../rules/lasers { dot_gap }
import ../scene/anatomy { Looks }
import ../scene/markings { Area, dots_label_rise }
import ./colors
import ./easel
import ./measurement
import ./octopus

// Pixels to the centimeter.
const scale = 2.8

pub fn paint_inset(pen: CanvasRenderingContext2D, area: Area, animal: Animal) {
  claim measurement.paint_dot.calls.size == 2
  claim before easel.write(_, text, _, _, _, _) { text == "10 cm" }

  (x, y) = ((area.left + area.right) / 2.0, area.bottom - 22.0)
  width = F64(animal.span) * scale
  outline = Path2D()
  outline.round_rect(
    area.left + 1.0,
    area.top + 1.0,
    area.right - area.left - 2.0,
    area.bottom - area.top - 2.0,
    8.0,
  )

  pen.save()
  pen.clip(outline)
  octopus.paint_octopus(pen, Looks(animal.looks), x, y - lasers.mantle_y * width, width, 0.0)
  pen.restore()
  pen.line_width = 2
  pen.stroke_style = colors.text
  pen.stroke(outline)

  (left, right) = lasers.beams_at(animal)
  for beam in [left, right] {
    measurement.paint_dot(pen, Spot { x: x + beam.dot.x * scale, y, scale }, 4.5)
  }

  easel.write(pen, "{dot_gap} cm", x, y - dots_label_rise, colors.truth, size: 13)
}
