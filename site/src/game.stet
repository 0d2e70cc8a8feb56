// The screen that's showing, what's in the water, and the dive that's being played.
import ./opening
import ./rules/animal { Animal }
import ./rules/bookmark { Bookmark }
import ./rules/call { Sway }
import ./rules/dive { Answer, Dive, sightings_per_dive }
import ./rules/ghost { Ghost }
import ./rules/look { Look }
import ./rules/measuring { Measuring }
import ./rules/practice { Practice }
import ./rules/sizing { Notch, Sizing }
import ./saving/dive_log
import ./saving/unfinished
import ./scene/scene { Scene }

// The water in practice is always as it is at the start of a dive.
const practice_gloom = 0.0

pub type Phase =
  | title
  | looking(Look)
  | sizing(Sizing)
  | measuring(Measuring)
  | log
  | practicing(Practice)

pub var phase = Phase.title
pub var dive = new_dive()
pub var scene = Scene { residents: [], specks: [] }

// For someone who has asked for less motion, nothing drifts, ripples or sways by itself.
var is_calm = Window.matches_media("(prefers-reduced-motion: reduce)")

// How long the water has been drifting.
pub var seconds = 0.0

pub live carriage = match @phase {
  :looking(look) => look.carriage
  :measuring(measuring) => measuring.carriage
  :practicing(practice) => practice.round.carriage()
  :title | :sizing(_) | :log => opening.carriage
}

// The animal that the lasers have been fired at, in a dive or in practice.
pub live measuring: Measuring? = match @phase {
  :measuring(measuring) => measuring
  :practicing(practice) if practice.round is :measuring(measuring) => measuring
  else => none
}

pub live ghost: Ghost? = if @phase is :practicing(practice) {
  practice.ghost()
} else {
  @measuring?.ghost()
}

pub live is_sizing = @phase is :sizing(_)

pub live can_skip = @dive.skips_left() > 0 and match @phase {
  :looking(look) => look.has_started
  :sizing(_) => true
  else => false
}

// From the look to the lasers, the dive's animal is the one in the water, and it's in its place.
// Page tests check this after each event.
tested claim match @phase {
  :looking(look) => is_in_water(look.animal) and @dive.next_sighting()?.animal == look.animal
  :sizing(sizing) => is_in_water(sizing.animal) and @dive.next_sighting()?.animal == sizing.animal
  :measuring(measuring) =>
    is_in_water(measuring.call.animal) and @dive.calls().last() == measuring.call
  :practicing(practice) => is_in_water(practice.round.animal())
  :title | :log => true
}

// The tab may play on in another page, so one that's put away for Back or Forward leaves its dive.
task leave_dive_with_page {
  loop {
    await Window.wait_for(["pagehide"])
    if @phase is :looking(_) | :sizing(_) | :measuring(_) { show_title() }
  }
}

fn is_in_water(animal: Animal) -> Bool {
  @scene.residents.map(it => (it.animal, it.position)) == [(animal, animal.position())]
}

fn new_dive() -> Dive { Dive(Random.below(1 << 48)) }

pub fn start_dive() {
  @dive = new_dive()
  unfinished.save(Bookmark {})
  go_on()
}

pub fn resume_dive() {
  @dive = unfinished.bookmark.dive else return
  go_on()
  if @phase is :looking(look) and unfinished.bookmark.sway is some(sway) {
    @phase = :sizing(Sizing(look.animal, sway))
    if unfinished.bookmark.notch is some(notch) { set_guess(notch) }
  }
}

pub fn show_title() {
  hand_camera_to_opening()
  opening.sway_itself()
  @phase = :title
}

pub fn show_log() { @phase = :log }

pub fn show_practice(practice: Practice) {
  // The animal in the water is the one that the guess will be marked against.
  claim @phase is :practicing(shown)
    and @scene.residents.size == 1
    and @scene.residents[0].animal == shown.round.animal()
    and @scene.residents[0].position == shown.round.animal().position()

  claim before Scene.around(_, gloom) { gloom == 0.0 }

  @phase = :practicing(practice)
  animal = practice.round.animal()
  if not is_in_water(animal) { @scene = Scene.around(animal, practice_gloom) }
}

fn hand_camera_to_opening() {
  if @phase is :measuring(measuring) { opening.carry_on_from(measuring.carriage) }
}

pub fn go_on() {
  // The animal in the water is the one that the next answer will be marked against.
  claim if @dive.next_sighting() is some(sighting) {
    @phase is :looking(look)
      and identical(look, Look(sighting))
      and @scene.residents.size == 1
      and @scene.residents[0].animal == sighting.animal
      and @scene.residents[0].position == sighting.animal.position()
  }

  hand_camera_to_opening()
  sighting = @dive.next_sighting() else return show_log()
  @scene = Scene.around(sighting.animal, F64(@dive.answers.size) / F64(sightings_per_dive - 1))
  @phase = :looking(Look(sighting))
}

pub fn set_guess(notch: Int) {
  if edit @phase is :sizing(sizing) { sizing.set_notch(notch) }
  save_guess()
}

pub fn nudge_guess(notches: F64) {
  if edit @phase is :sizing(sizing) { sizing.nudge(notches) }
  save_guess()
}

fn save_guess() {
  if @phase is :sizing(sizing) and unfinished.bookmark.notch != sizing.notch() {
    save_sighting(sizing.sway, sizing.notch())
  }
}

fn save_sighting(sway: Sway, notch: Notch?) {
  proved require @phase is :looking(_) | :sizing(_)

  unfinished.save(Bookmark { dive: @dive, sway, notch })
}

pub fn fire_lasers() {
  :sizing(sizing) = @phase else return
  @dive.answer(Answer { guess: sizing.guess(), sway: sizing.sway })
  call = @dive.calls().last() else panic("an answer was just given")
  unfinished.save(Bookmark { dive: @dive })
  if @dive.is_finished() { dive_log.add(@dive) }
  @phase = :measuring(Measuring(call, :long))
}

pub fn skip_sighting() {
  if not @can_skip { return }
  bring_another_animal(Random.below(1 << 48))
  unfinished.save(Bookmark { dive: @dive })
}

// This is apart from the save, after which a proof knows nothing of the vars.
fn bring_another_animal(seed: Int) {
  proved require @dive.skips_used() < 2
  proved require @phase is :sizing(_) or (@phase is :looking(begun) and begun.has_started)
  claim @dive.calls() == old @dive.calls()

  // It takes one skip, and the look that follows is a fresh one, which can't be skipped yet.
  claim if @dive.next_sighting() is some(sighting) {
    @dive.skips_used() == old @dive.skips_used() + 1
      and @phase is :looking(look)
      and identical(look, Look(sighting))
      and not @can_skip
  }

  @dive.skip(seed)
  go_on()
}

pub fn push(distance: F64) {
  claim identical(@scene, old @scene) and @dive == old @dive

  match edit @phase {
    :looking(look) => look.push(distance)
    :measuring(measuring) => measuring.push(distance)
    :practicing(practice) => practice.push(distance)
    :title | :sizing(_) | :log => opening.push(distance)
  }
}

pub fn show_sway() {
  // It's no part of the look, so the sway that was recorded stands.
  claim @dive == old @dive

  if edit @phase is :measuring(measuring) { measuring.show_sway() }
  if edit @phase is :practicing(practice) { practice.show_sway() }
}

pub fn advance(elapsed: F64) {
  // Time never ends practice.
  claim if old @phase is :practicing(_) { @phase is :practicing(_) }

  if not @is_calm { @seconds += elapsed }
  opening.advance(elapsed, @seconds)
  match edit @phase {
    :looking(look) => look.advance(elapsed)
    :measuring(measuring) => measuring.advance(elapsed)
    :practicing(practice) => practice.advance(elapsed)
    :title | :sizing(_) | :log => {}
  }

  follow_look()
}

// Saves a look's sway as it grows, and goes on to the guess when its time is up.
fn follow_look() {
  :looking(look) = @phase else return
  if look.has_started and unfinished.bookmark.sway != look.sway() {
    save_sighting(look.sway(), none)
  }

  if look.is_over() { @phase = :sizing(Sizing(look.animal, look.sway())) }
}
