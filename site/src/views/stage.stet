// The big canvas, which is repainted at every frame.
import browser
import ../drag
import ../game { Phase }
import ../paint/comparison
import ../paint/diver
import ../paint/easel
import ../paint/inset
import ../paint/measurement
import ../paint/outline
import ../paint/porthole
import ../rules/call { Call }
import ../rules/camera { Camera }
import ../rules/ghost { Ghost }
import ../rules/measuring { Measuring }
import ../rules/sizing { size_at }
import ../rules/timeline { Timeline }
import ../scene/anatomy { Looks }
import ../scene/frame { Frame }
import ../scene/markings
import ../scene/showcase

pub const measured_label = "The octopus with two laser dots on its body, your ghost, and a diver"

var row_of_three = showcase.in_a_row()
var huddle_of_three = showcase.in_a_huddle()

pub view Stage(label: Str) {
  <canvas
    class="stage"
    role="img"
    aria-label={label}
    on.pointerdown={drag.press(event)}
    on.pointermove={drag.move(event)}
    on.pointerup={drag.lift(event)}
    on.pointercancel={drag.cancel(event)}
    on.contextmenu={drag.stop_for_context_menu(event)}
    on.mount={
      drag.stop()  // A canvas that went away during a drag never reported the release.
      await keep_painting(element)
    }
  ></canvas>
}

fn keep_painting(canvas: HTMLCanvasElement) {
  loop {
    if easel.prepare(canvas) is some((pen, frame)) { paint(pen, frame) }
    _ = await Window.next_frame()
  }
}

// The call that the lasers have been fired for, in a dive or in practice.
spec fn fired_in(phase: Phase) -> (Call, Timeline)? {
  match phase {
    :measuring(it) => (it.call, it.timeline)
    :practicing(practice) if practice.round is :measuring(it) => (it.call, it.timeline)
    else => none
  }
}

// A ghost waits for the lasers to land, except in practice with its switch on.
spec fn ghost_in(phase: Phase) -> Ghost? {
  is_early = phase is :practicing(practice) and practice.is_ghost_on
  if fired_in(phase) is some((call, timeline)) and (is_early or timeline.has_landed()) {
    Ghost { span: call.guess, looks: call.animal.looks }
  } else if is_early and phase is :practicing(early) and early.round is :trying(look, notch) {
    Ghost { span: size_at(notch), looks: look.animal.looks }
  } else {
    none
  }
}

fn paint(pen: CanvasRenderingContext2D, frame: Frame) {
  spec phase = old game.phase
  spec from_carriage = frame.camera_at(old game.carriage.x)

  // A sighting and its dots are all seen through one camera, and keep the game's own time.
  claim before measurement.paint_measurement(_, _, seen_by, _, _) {
    identical(seen_by, from_carriage)
  }

  claim before porthole.paint_scene(_, _, seen_by, scene, seconds, _) {
    phase is :title | :log
      or (identical(seen_by, from_carriage)
        and identical(scene, old game.scene)
        and identical(seconds, old game.seconds))
  }

  // The dots and the ruler wait for the answer, and there's no diver to judge a look by.
  claim before measurement.paint_measurement(_, _, _, call, _) {
    fired_in(phase) is some((answered, _)) and call == answered
  }

  // An inset would give a far animal away, so it waits for the dots.
  claim before inset.paint_inset(_, area, animal) {
    fired_in(phase) is some((answered, timeline))
      and timeline.has_landed()
      and animal == answered.animal
      and identical(some(area), markings.inset_area(frame, from_carriage, animal))
  }

  // The ghost is the player's guess, seen by the same camera. It's over the animal, and under the
  // dots.
  claim outline.paint_ghost.calls.size == if ghost_in(phase) is none { 0 } else { 1 }
  claim before outline.paint_ghost(_, seen_by, shown, seconds) {
    ghost_in(phase) == shown
      and identical(seen_by, from_carriage)
      and identical(seconds, old game.seconds)
  }

  claim before porthole.paint_scene { outline.paint_ghost never called }
  claim before outline.paint_ghost { measurement.paint_dot never called }

  claim before diver.paint_diver { phase is :sizing(_) or fired_in(phase) is not none }

  // While a size is being set, the picture has only the guess to go by.
  claim before comparison.paint_comparison(_, _, looks, guess, seconds) {
    phase is :sizing(sizing)
      and guess == sizing.guess()
      and identical(looks, Looks(sizing.animal.looks))
      and identical(seconds, old game.seconds)
  }

  match game.phase {
    :title | :log => paint_showcase(pen, frame)
    :sizing(sizing) => {
      looks = Looks(sizing.animal.looks)
      comparison.paint_comparison(pen, frame, looks, sizing.guess(), game.seconds)
    }
    :looking(_) | :measuring(_) | :practicing(_) =>
      paint_sighting(pen, frame, game.ghost, game.measuring)
  }
}

fn paint_sighting(
  pen: CanvasRenderingContext2D,
  frame: Frame,
  ghost: Ghost?,
  measuring: Measuring?,
) {
  (camera, seconds) = (frame.camera_at(game.carriage.x), game.seconds)
  diver_mask = if measuring is some(it) { it.timeline.diver_mask(it.call.animal) } else { none }
  porthole.paint_scene(pen, frame, camera, game.scene, seconds, diver_mask: diver_mask)
  if ghost is some(shown) { outline.paint_ghost(pen, camera, shown, seconds) }
  if measuring is some(it) { paint_truth(pen, frame, camera, it) }
}

fn paint_truth(pen: CanvasRenderingContext2D, frame: Frame, camera: Camera, measuring: Measuring) {
  animal = measuring.call.animal
  measurement.paint_measurement(pen, frame, camera, measuring.call, measuring.timeline)
  if measuring.has_landed() and markings.inset_area(frame, camera, animal) is some(area) {
    inset.paint_inset(pen, area, animal)
  }
}

fn paint_showcase(pen: CanvasRenderingContext2D, frame: Frame) {
  camera = showcase.camera_at(frame, game.carriage.x)
  scene = if showcase.fits_a_row(frame) { @row_of_three } else { @huddle_of_three }
  porthole.paint_scene(pen, frame, camera, scene, game.seconds)
  porthole.paint_name_tags(pen, camera, scene)
}
