// The crossing that's being played.
import storage
import ./rules/crossing { Crossing }
import ./rules/hand { Errand }
import ./rules/logbook { Logbook }
import ./rules/manifest { PotatoId }
import ./rules/passes { Pass }
import ./rules/tumble { step_seconds }
import ./rules/vector { Vector }
import ./shelf
import ./sound

live saved = storage.slot("logbook", Logbook {})
pub live records = @saved.value

pub var pass = shelf.trail_to_resume() else @records.first_uncrossed()
pub var attempt = crossing_on(@pass)

// The rules move in steps of one size, so the rest of a frame's time waits for the next frame.
var seconds_owed = 0.0

var is_reloading = false

fn crossing_on(next: Pass) -> Crossing { shelf.find(next) else Crossing(next.trail()) }

pub fn go_to(next: Pass) {
  shelf.save_progress(@pass, @attempt)
  @pass = next
  @attempt = crossing_on(next)
  @is_reloading = false
  shelf.take_over(next)
}

pub fn start_over() {
  if @attempt.is_under_way() { shelf.wipe(@pass) }
  @attempt = Crossing(@pass.trail())
  @is_reloading = false
}

task save_on_leaving {
  shelf.take_over(@pass)
  loop {
    // A phone may close a page that it has hidden, with no further word.
    await Window.wait_for(["pagehide", "visibilitychange"])
    shelf.note_trail(@pass)
    shelf.save_progress(@pass, @attempt)
  }
}

pub fn advance(seconds: F64) {
  if @attempt.is_finished() { return }
  start_x = @attempt.herd.leader_x()
  places = copy @attempt.cargo.manifest.places
  @seconds_owed += seconds
  while @seconds_owed >= step_seconds {
    @seconds_owed -= step_seconds
    for noise in @attempt.step() { sound.make(noise) }
  }

  sound.walk(start_x, @attempt.herd.leader_x())
  if @attempt.cargo.manifest.places != places { shelf.save_progress(@pass, @attempt) }
  if @is_reloading { reload_next() }
  if @attempt.is_finished() { log_crossing(@pass, @attempt.moves()) }
}

fn log_crossing(crossed: Pass, moves: Int) {
  shelf.wipe(crossed)
  @saved.change(it => it.enter(crossed, moves))
}

// Has the hand fetch the spilled potatoes, one after another.
pub fn reload_all() { @is_reloading = true }

fn reload_next() {
  held = @attempt.hand?.potato
  @is_reloading = @attempt.reload_next()
  if @attempt.hand?.potato != held { shelf.save_move(@pass, @attempt) }
}

pub fn throw(potato: PotatoId, aim: Vector) -> Bool {
  is_thrown = @attempt.throw(potato, aim)
  if is_thrown { shelf.save_move(@pass, @attempt) }
  is_thrown
}

pub fn pick_up(potato: PotatoId, errand: Errand) {
  held = @attempt.hand?.potato
  @attempt.pick_up(potato, errand)
  if @attempt.hand?.potato != held { shelf.save_move(@pass, @attempt) }
}

pub fn guide_hand(errand: Errand) { @attempt.guide_hand(errand) }

pub fn turn_hand(angle: F64) { @attempt.turn_hand(angle) }
