// The opening scene's camera, which sways by itself until the player takes over.
import ./rules/carriage { Carriage }

pub var carriage = Carriage(:long)
var is_swaying_itself = true

pub fn sway_itself() { @is_swaying_itself = true }

pub fn push(distance: F64) {
  @is_swaying_itself = false
  @carriage.push(distance)
}

// When the scene next shows, it glides in from wherever this carriage has got to.
pub fn carry_on_from(other: Carriage) {
  @is_swaying_itself = false
  @carriage = other
}

// It sways in time with the water, which has been drifting for this many `seconds`.
pub fn advance(elapsed: F64, seconds: F64) {
  if @is_swaying_itself { @carriage.send_to(14.0 * (1.3 * seconds).sin()) }
  @carriage.glide(elapsed)
}
