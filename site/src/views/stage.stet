// The big canvas, which is repainted at every frame.
import browser
import ../game
import ../helm
import ../paint/comparison
import ../paint/diver
import ../paint/easel
import ../paint/inset
import ../paint/measurement
import ../paint/outline
import ../paint/porthole
import ../rules/ghost { Ghost }
import ../scene/anatomy { Looks }
import ../scene/frame { Frame }
import ../scene/markings
import ../scene/showcase

var row_of_three = showcase.in_a_row()
var huddle_of_three = showcase.in_a_huddle()

pub view Stage(label: Str) {
  <canvas
    class="stage"
    role="img"
    aria-label={label}
    on.pointerdown={helm.press(event)}
    on.pointermove={helm.drag(event)}
    on.pointerup={helm.lift(event)}
    on.pointercancel={helm.cancel(event)}
    on.contextmenu={helm.yield_to_menu(event)}
    on.mount={
      helm.drop_drag()  // A canvas that went away during a drag never reported the release.
      await keep_painting(element)
    }
  ></canvas>
}

fn keep_painting(canvas: HTMLCanvasElement) {
  loop {
    if easel.prepare(canvas) is some((pen, frame)) { paint(pen, frame) }
    _ = await Window.next_frame()
  }
}

fn paint(pen: CanvasRenderingContext2D, frame: Frame) {
  spec phase = old game.phase
  spec from_carriage = frame.camera_at(old game.carriage.x)

  // A sighting and its dots are all seen through one camera, and keep the game's own time.
  claim before measurement.paint_measurement(_, _, seen_by, _, _) {
    identical(seen_by, from_carriage)
  }

  claim before porthole.paint_scene(_, _, seen_by, scene, seconds, _) {
    phase is :title | :log
      or (identical(seen_by, from_carriage)
        and identical(scene, old game.scene)
        and identical(seconds, old game.seconds))
  }

  // The dots and the ruler wait for the answer, and there's no diver to judge a look by.
  claim before measurement.paint_measurement(_, _, _, call, _) {
    phase is :measuring(answered, _) and call == answered
  }

  // An inset would give a far animal away, so it waits for the dots.
  claim before inset.paint_inset(_, area, animal) {
    phase is :measuring(answered, timeline)
      and timeline.has_landed()
      and animal == answered.animal
      and identical(some(area), markings.inset_area(frame, from_carriage, animal))
  }

  // The ghost is the player's guess, seen by the same camera. It shows just when the lasers have
  // landed, over the animal and under the dots.
  claim outline.paint_ghost.calls.size
    == if phase is :measuring(_, timeline) and timeline.has_landed() { 1 } else { 0 }
  claim before outline.paint_ghost(_, seen_by, ghost, seconds) {
    phase is :measuring(answered, _)
      and ghost == Ghost { span: answered.guess, looks: answered.animal.looks }
      and identical(seen_by, from_carriage)
      and identical(seconds, old game.seconds)
  }

  claim before porthole.paint_scene { outline.paint_ghost never called }
  claim before outline.paint_ghost { measurement.paint_dot never called }

  claim before diver.paint_diver { phase is :sizing(_) | :measuring(_, _) }

  // While a size is being set, the picture has only the guess to go by.
  claim before comparison.paint_comparison(_, _, looks, guess, seconds) {
    phase is :sizing(sizing)
      and guess == sizing.guess()
      and identical(looks, Looks(sizing.animal.looks))
      and identical(seconds, old game.seconds)
  }

  camera = frame.camera_at(game.carriage.x)
  match game.phase {
    :title | :log => paint_showcase(pen, frame)
    :looking(_) => porthole.paint_scene(pen, frame, camera, game.scene, game.seconds)
    :sizing(sizing) => {
      looks = Looks(sizing.animal.looks)
      comparison.paint_comparison(pen, frame, looks, sizing.guess(), game.seconds)
    }
    :measuring(call, timeline) => {
      diver_mask = timeline.diver_mask(call.animal)
      porthole.paint_scene(pen, frame, camera, game.scene, game.seconds, diver_mask: diver_mask)
      if timeline.has_landed() {
        ghost = Ghost { span: call.guess, looks: call.animal.looks }
        outline.paint_ghost(pen, camera, ghost, game.seconds)
      }

      measurement.paint_measurement(pen, frame, camera, call, timeline)
      if timeline.has_landed() and markings.inset_area(frame, camera, call.animal) is some(area) {
        inset.paint_inset(pen, area, call.animal)
      }
    }
  }
}

fn paint_showcase(pen: CanvasRenderingContext2D, frame: Frame) {
  camera = showcase.camera_at(frame, game.carriage.x)
  scene = if showcase.fits_a_row(frame) { @row_of_three } else { @huddle_of_three }
  porthole.paint_scene(pen, frame, camera, scene, game.seconds)
  porthole.paint_name_tags(pen, camera, scene)
}
