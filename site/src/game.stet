// The crossing that's being played.
import storage
import ./captions { Setback }
import ./rules/crossing { Crossing, SavedCrossing }
import ./rules/hand { Errand }
import ./rules/history { History }
import ./rules/logbook { Logbook }
import ./rules/manifest { PotatoId }
import ./rules/passes { Route }
import ./rules/tumble { step_seconds }
import ./rules/vector { Vector }
import ./shelf
import ./sound

live saved = storage.slot("logbook", Logbook {})
pub live records = @saved.value

pub var route = shelf.trail_to_resume() else Route { pass: @records.first_uncrossed() }
pub var attempt = crossing_on(@route)

// The rules move in steps of one size, so the rest of a frame's time waits for the next frame.
var seconds_owed = 0.0

var history = History()
pub live can_undo = @history.can_undo(@attempt)

var is_reloading = false

// All that one press of Reload fetches is undone together, so only its first pickup is noted.
type ReloadPress = fresh | noted | undone
var reload_press = ReloadPress.fresh

// What the latest press of Reload has fetched by hand-packed rules, until the player moves again.
var fetched: List<PotatoId> = []

// This lasts until the next move, or until all 41 are aboard.
var is_lob_refused = false

pub live setback: Setback? = if @is_lob_refused {
  :lob_refused
} else if not @is_reloading and not @fetched.is_empty() and has_only_spills_left() {
  :reload_gave_up
} else {
  none
}

fn has_only_spills_left() -> Bool {
  places = @attempt.cargo.manifest.places
  places.has(:spilled) and not places.has(:handled)
}

fn crossing_on(next: Route) -> Crossing { shelf.find(next) else Crossing(next.trail()) }

fn take_up(take next: Crossing) {
  @attempt = next
  @history = History()
  @is_reloading = false
  @reload_press = :fresh
  @fetched = []
  @is_lob_refused = false
}

fn note_move() {
  @is_lob_refused = false
  if not @is_reloading { @fetched = [] }
  shelf.save_move(@route, @attempt)
}

pub fn go_to(next: Route) {
  shelf.save_progress(@route, @attempt)
  @route = next
  take_up(crossing_on(next))
  shelf.take_over(next)
}

pub fn start_over() {
  if @attempt.is_under_way() { shelf.wipe(@route) }
  take_up(Crossing(@route.trail()))
}

task save_on_leaving {
  shelf.take_over(@route)
  loop {
    // A phone may close a page that it has hidden, with no further word.
    await Window.wait_for(["pagehide", "visibilitychange"])
    shelf.note_trail(@route)
    shelf.save_progress(@route, @attempt)
  }
}

pub fn advance(seconds: F64) {
  if @attempt.is_finished() { return }
  start_x = @attempt.herd.leader_x()
  places = copy @attempt.cargo.manifest.places
  @seconds_owed += seconds
  while @seconds_owed >= step_seconds {
    @seconds_owed -= step_seconds
    for noise in @attempt.step() { sound.make(noise) }
  }

  sound.walk(start_x, @attempt.herd.leader_x())
  if @attempt.cargo.manifest.places != places { shelf.save_progress(@route, @attempt) }
  if @is_reloading { reload_next() }
  if @attempt.cargo.manifest.is_all_loaded() { @is_lob_refused = false }
  if @attempt.is_finished() { log_crossing(@route, @attempt.moves()) }
}

fn log_crossing(crossed: Route, moves: Int) {
  shelf.wipe(crossed)
  @saved.change(it => it.enter(crossed, moves))
}

// Has the hand fetch the spilled potatoes, one after another.
pub fn reload_all() {
  @is_reloading = true
  @reload_press = :fresh
  @fetched = []
}

// A key that's held down is one press. Ready-packed, it goes on fetching whatever else spills.
pub fn hold_reload() {
  if @route.way == :ready_packed and @reload_press != :undone { @is_reloading = true }
}

fn reload_next() {
  held = @attempt.hand?.potato

  // What it fetches after a lob can't be undone along with what it fetched before.
  before = if @reload_press == :fresh or not @can_undo { @attempt } else { none }
  @is_reloading = @attempt.reload_next(edit @fetched)
  if @attempt.hand?.potato == held { return }
  if before is some(earlier) { @history.note_pickup(earlier) }
  @reload_press = :noted
  note_move()
}

pub fn throw(potato: PotatoId, aim: Vector) -> Bool {
  packing = if @attempt.is_tied() { @attempt.save() } else { none }
  is_thrown = @attempt.throw(potato, aim)
  if is_thrown { note_move() } else if @attempt.needs_packing() { @is_lob_refused = true }
  if is_thrown and packing is some(untied) { shelf.save_packing(@route, untied) }
  is_thrown
}

pub fn pack_as(packing: SavedCrossing) {
  if @attempt.pack_as(packing) { note_move() }
}

pub fn pick_up(potato: PotatoId, errand: Errand) {
  before = copy @attempt
  @attempt.pick_up(potato, errand)
  if @attempt.hand?.potato == before.hand?.potato { return }
  @history.note_pickup(before)
  note_move()
}

pub fn undo() {
  claim never uses shelf.wipe
  claim never uses shelf.save_packing
  claim never uses Logbook.enter

  if not @history.undo(edit @attempt) { return }
  @is_reloading = false
  @reload_press = :undone
  note_move()
}

pub fn guide_hand(errand: Errand) { @attempt.guide_hand(errand) }

pub fn turn_hand(angle: F64) { @attempt.turn_hand(angle) }
