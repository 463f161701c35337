// The crossing that's being played.
import ./rules/crossing { Crossing }
import ./rules/hand { Errand }
import ./rules/manifest { PotatoId }
import ./rules/passes { Pass }
import ./rules/tumble { step_seconds }
import ./rules/vector { Vector }

pub var pass = Pass.meadow
pub var attempt = Crossing(Pass.meadow.trail())

// The rules move in steps of one size, so the rest of a frame's time waits for the next frame.
var seconds_owed = 0.0

var is_reloading = false

pub fn advance(seconds: F64) {
  @seconds_owed += seconds
  while @seconds_owed >= step_seconds {
    @seconds_owed -= step_seconds
    _ = @attempt.step()
  }

  if @is_reloading { reload_next() }
}

// Has the hand fetch the spilled potatoes, one after another.
pub fn reload_all() { @is_reloading = true }

fn reload_next() {
  if @attempt.cargo.manifest.places.find(:spilled) is some(potato) {
    @attempt.reload(potato)
  } else {
    @is_reloading = false
  }
}

pub fn throw(potato: PotatoId, aim: Vector) { _ = @attempt.throw(potato, aim) }

pub fn pick_up(potato: PotatoId, errand: Errand) { @attempt.pick_up(potato, errand) }

pub fn guide_hand(errand: Errand) { @attempt.guide_hand(errand) }

pub fn turn_hand(angle: F64) { @attempt.turn_hand(angle) }
