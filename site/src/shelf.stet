// Keeps each trail's crossing in the browser, under a key of its own, so that damage to one can't
// reach another.
import json
import ./rules/crossing { Crossing, SavedCrossing }
import ./rules/passes { Pass }

const last_trail_key = "last_trail"

// What the browser has refused to store or to remove is kept here, until the page is closed.
var refused = Map<Pass, Text?>()

// The save that this tab's crossing came from, or that it last made.
var own_save: Text? = none

fn key_of(pass: Pass) -> Text { "crossing/{pass.name}" }

fn read_save(pass: Pass) -> Text? { @refused.get(pass) else Storage.get(:local, key_of(pass)) }

// Returns false if the browser refused.
fn write_save(pass: Pass, text: Text?) -> Bool {
  is_stored = Storage.set(:local, key_of(pass), text)
  if is_stored { _ = @refused.swap_remove(pass) } else { @refused[pass] = text }
  is_stored
}

// Whether the browser has refused the latest save of a crossing that's under way.
pub fn is_unstored(pass: Pass) -> Bool { @refused.get(pass) is some(some(_)) }

// The crossing that's under way on a trail. A damaged save counts as none.
pub fn find(pass: Pass) -> Crossing? {
  Crossing.resume(pass.trail(), try json.try_decode<SavedCrossing>(try read_save(pass)))
}

// This tab has gone to a trail, and goes on from whatever is saved for it.
pub fn take_over(pass: Pass) {
  note_trail(pass)
  @own_save = read_save(pass)
}

pub fn save_move(pass: Pass, crossing: Crossing) {
  note_trail(pass)
  @own_save = json.encode(crossing.save())

  // An earlier save mustn't outlive this one, since going back to it would take back the move.
  if not write_save(pass, @own_save) { _ = Storage.set(:local, key_of(pass), none) }
}

// Saves what has happened since the last move. A tab in which nobody has moved doesn't undo what
// has been played in another.
pub fn save_progress(pass: Pass, crossing: Crossing) {
  if not crossing.is_under_way() or read_save(pass) != @own_save { return }
  @own_save = json.encode(crossing.save())
  _ = write_save(pass, @own_save)
}

pub fn wipe(pass: Pass) { _ = write_save(pass, none) }

pub fn note_trail(pass: Pass) { _ = Storage.set(:local, last_trail_key, pass.name) }

// The trail that was last played, if its crossing is under way.
pub fn trail_to_resume() -> Pass? {
  pass = try Pass.from_name(try Storage.get(:local, last_trail_key))
  if find(pass) is none { none } else { pass }
}
