// The view out of the submarine. Everything in it is placed by the one camera that's passed in.
import browser
import ../rules/camera { Camera, Point }
import ../scene/anatomy { usual_reach_below }
import ../scene/frame { Frame }
import ../scene/scene { Scene }
import ../wording
import ./colors
import ./diver
import ./easel
import ./octopus
import ./water

// An animal isn't hazier or dimmer for being far off, since that would give its distance away.
pub fn paint_scene(
  pen: CanvasRenderingContext2D,
  frame: Frame,
  camera: Camera,
  scene: Scene,
  seconds: F64,
  diver_mask: Point? = none,
) {
  // An animal is painted where the camera shows it, at any time, and they all move at one pace.
  claim before octopus.paint_octopus(_, looks, x, y, width, time) {
    identical(time, seconds) and any resident in scene.residents {
      camera.shows_at(resident.position, x, y)
        and identical(width, resident.animal.width_seen_by(camera))
        and identical(looks, resident.looks)
    }
  }

  claim octopus.paint_octopus.calls.size == scene.residents.size

  // The specks are the scene's own, and have the same camera and clock.
  claim before water.paint_specks(_, _, seen_by, specks, time) {
    identical(seen_by, camera) and identical(time, seconds) and every speck in specks {
      any own in scene.specks { identical(speck, own) }
    }
  }

  claim before water.paint_water(_, _, gloom) { identical(gloom, scene.gloom) }

  water.paint_water(pen, frame, scene.gloom)
  var painted = 0
  for resident in scene.residents {
    behind = scene.specks.partition_point(speck => speck.start.z > resident.position.z)
    water.paint_specks(pen, frame, camera, scene.specks[painted..behind], seconds)
    painted = behind

    if diver_mask is some(mask) {
      middle = camera.project(Point { ..mask, x: mask.x - F64(diver.length) / 2.0 })
      diver.paint_diver(pen, middle.x, middle.y, middle.scale)
    }

    spot = camera.project(resident.position)
    width = resident.animal.width_seen_by(camera)
    octopus.paint_octopus(pen, resident.looks, spot.x, spot.y, width, seconds)
  }

  water.paint_specks(pen, frame, camera, scene.specks[painted..], seconds)
}

pub fn paint_name_tags(pen: CanvasRenderingContext2D, camera: Camera, scene: Scene) {
  for resident in scene.residents {
    (animal, spot) = (resident.animal, camera.project(resident.position))
    width = animal.width_seen_by(camera)
    y = spot.y + usual_reach_below * width + 10.0
    size = (width / 8.0).to_int_clamped(12, 17)
    easel.write(pen, "{wording.length(animal.span)} across", spot.x, y, colors.text, size: size)
    easel.write(
      pen,
      "{wording.length(animal.distance())} away",
      spot.x,
      y + F64(size + 3),
      colors.muted,
      size: min(size, 14),
    )
  }
}
