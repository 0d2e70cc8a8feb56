// The state of the game, and everything that changes it.
import ./rules/carriage { Carriage }

// How long the water has been drifting.
pub var seconds = 0.0

pub var carriage = Carriage(:long)

// The opening scene sways by itself until the player takes over.
var is_swaying_itself = true

pub fn push(distance: F64) {
  @is_swaying_itself = false
  @carriage.push(distance)
}

pub fn advance(elapsed: F64) {
  @seconds += elapsed
  if @is_swaying_itself { @carriage.send_to(14.0 * (1.3 * @seconds).sin()) }
  @carriage.glide(elapsed)
}
