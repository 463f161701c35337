// The crossing that's being played.
import ./rules/crossing { Crossing }
import ./rules/passes { Pass }
import ./rules/tumble { step_seconds }

pub var pass = Pass.meadow
pub var attempt = Crossing(Pass.meadow.trail())

// The rules move in steps of one size, so the rest of a frame's time waits for the next frame.
var seconds_owed = 0.0

pub fn advance(seconds: F64) {
  @seconds_owed += seconds
  while @seconds_owed >= step_seconds {
    @seconds_owed -= step_seconds
    _ = @attempt.step()
  }
}
