// The crossing that's being played.
import storage
import ./rules/crossing { Crossing }
import ./rules/hand { Errand }
import ./rules/logbook { Logbook }
import ./rules/manifest { PotatoId }
import ./rules/passes { Pass }
import ./rules/tumble { step_seconds }
import ./rules/vector { Vector }
import ./sound

live saved = storage.slot("logbook", Logbook {})
pub live records = @saved.value

pub var pass = @records.first_uncrossed()
pub var attempt = Crossing(@pass.trail())

// The rules move in steps of one size, so the rest of a frame's time waits for the next frame.
var seconds_owed = 0.0

var is_reloading = false

pub fn start(next: Pass) {
  @pass = next
  @attempt = Crossing(next.trail())
  @is_reloading = false
}

pub fn advance(seconds: F64) {
  if @attempt.is_finished() { return }
  start_x = @attempt.herd.leader_x()
  @seconds_owed += seconds
  while @seconds_owed >= step_seconds {
    @seconds_owed -= step_seconds
    for noise in @attempt.step() { sound.make(noise) }
  }

  sound.walk(start_x, @attempt.herd.leader_x())
  if @is_reloading { @is_reloading = @attempt.reload_next() }
  if @attempt.is_finished() { log_crossing(@pass, @attempt.moves()) }
}

fn log_crossing(crossed: Pass, moves: Int) { @saved.change(it => it.enter(crossed, moves)) }

// Has the hand fetch the spilled potatoes, one after another.
pub fn reload_all() { @is_reloading = true }

pub fn throw(potato: PotatoId, aim: Vector) -> Bool { @attempt.throw(potato, aim) }

pub fn pick_up(potato: PotatoId, errand: Errand) { @attempt.pick_up(potato, errand) }

pub fn guide_hand(errand: Errand) { @attempt.guide_hand(errand) }

pub fn turn_hand(angle: F64) { @attempt.turn_hand(angle) }
