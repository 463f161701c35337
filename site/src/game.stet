// The crossing that's being played.
import storage
import ./captions { Setback }
import ./rules/crossing { Crossing, SavedCrossing }
import ./rules/hand { Errand }
import ./rules/history { History }
import ./rules/logbook { Logbook }
import ./rules/manifest { PotatoId }
import ./rules/passes { Route }
import ./rules/reload { Reload }
import ./rules/tumble { step_seconds }
import ./rules/vector { Vector }
import ./shelf
import ./sound

live saved = storage.slot("logbook", Logbook {})
pub live records = @saved.value

pub var route = shelf.trail_to_resume() else Route { pass: @records.first_uncrossed() }
pub var attempt = crossing_on(@route)

// The rules move in steps of one size, so the rest of a frame's time waits for the next frame.
var seconds_owed = 0.0

var history = History()
pub live can_undo = @history.can_undo(@attempt)

var reload = Reload.unpressed()

// This lasts until the next move, or until all 41 are aboard.
var is_lob_refused = false

pub live setback: Setback? = if @is_lob_refused {
  :lob_refused
} else if @reload.has_given_up(@attempt) {
  :reload_gave_up
} else {
  none
}

fn crossing_on(next: Route) -> Crossing { shelf.find(next) else Crossing(next.trail()) }

fn take_up(take next: Crossing) {
  @attempt = next
  @history = History()
  @reload = Reload.unpressed()
  @is_lob_refused = false
}

fn note_move() {
  @is_lob_refused = false
  @reload.note_move()
  shelf.save_move(@route, @attempt)
}

pub fn go_to(next: Route) {
  shelf.save_progress(@route, @attempt)
  @route = next
  take_up(crossing_on(next))
  shelf.take_over(next)
}

pub fn start_over() {
  if @attempt.is_under_way() { shelf.wipe(@route) }
  take_up(Crossing(@route.trail()))
}

task save_on_leaving {
  shelf.take_over(@route)
  loop {
    // A phone may close a page that it has hidden, with no further word.
    await Window.wait_for(["pagehide", "visibilitychange"])
    shelf.note_trail(@route)
    shelf.save_progress(@route, @attempt)
  }
}

pub fn advance(seconds: F64) {
  if @attempt.is_finished() { return }
  start_x = @attempt.herd.leader_x()
  places = copy @attempt.cargo.manifest.places
  @seconds_owed += seconds
  while @seconds_owed >= step_seconds {
    @seconds_owed -= step_seconds
    for noise in @attempt.step() { sound.make(noise) }
  }

  sound.walk(start_x, @attempt.herd.leader_x())
  if @attempt.cargo.manifest.places != places { shelf.save_progress(@route, @attempt) }
  if @reload.is_fetching() { reload_next() }
  if @attempt.cargo.manifest.is_all_loaded() { @is_lob_refused = false }
  if @attempt.is_finished() { log_crossing(@route, @attempt.moves()) }
}

fn log_crossing(crossed: Route, moves: Int) {
  shelf.wipe(crossed)
  @saved.change(it => it.enter(crossed, moves))
}

pub fn press_reload() { @reload = Reload.pressed() }

pub fn hold_reload() { @reload.hold(@route.way) }

// All that one press fetches is undone together, unless a lob has put the earlier part out of
// reach.
fn reload_next() {
  _ = make_pickup(() => @reload.step(edit @attempt), joins_last: @reload.is_partway() and @can_undo)
}

// Returns false if it's refused.
pub fn pick_up(potato: PotatoId, errand: Errand) -> Bool {
  make_pickup(() => @attempt.pick_up(potato, errand))
}

// Every pickup is noted for Undo and saved here. `lift` returns false if it has lifted nothing.
fn make_pickup(lift: fn() -> Bool, joins_last: Bool = false) -> Bool {
  before = if joins_last { none } else { @attempt }
  if not lift() { return false }
  if before is some(earlier) { @history.note_pickup(earlier) }
  note_move()
  true
}

pub fn throw(potato: PotatoId, aim: Vector) -> Bool {
  packing = if @attempt.is_tied() { @attempt.save() } else { none }
  is_thrown = @attempt.throw(potato, aim)
  if is_thrown { note_move() } else if @attempt.needs_packing() { @is_lob_refused = true }
  if is_thrown and packing is some(untied) { shelf.save_packing(@route, untied) }
  is_thrown
}

pub fn pack_as(packing: SavedCrossing) {
  if @attempt.pack_as(packing) { note_move() }
}

pub fn undo() {
  claim never uses shelf.wipe
  claim never uses shelf.save_packing
  claim never uses Logbook.enter

  if not @history.undo(edit @attempt) { return }
  @reload = :undone
  note_move()
}

pub fn guide_hand(errand: Errand) { @attempt.guide_hand(errand) }

pub fn turn_hand(angle: F64) { @attempt.turn_hand(angle) }
