// Keeps each route's crossing and last packing in the browser, under keys of their own, so that
// damage to one can't reach another.
import json
import ./rules/crossing { Crossing, SavedCrossing }
import ./rules/passes { Route }

const last_trail_key = "last_trail"

// What the browser has refused to store or to remove is kept here, until the page is closed.
var refused = Map<Text, Text?>()

// The save that this tab's crossing came from, or that it last made.
var own_save: Text? = none

fn key_of(route: Route) -> Text { "crossing/{route.name()}" }

fn packing_key_of(route: Route) -> Text { "packing/{route.name()}" }

// Neither way's crossing or packing can land on the other's, or on another trail's.
pub proof fn keys_never_clash(one: Route, other: Route) {
  claim one == other
    or (key_of(one) != key_of(other) and packing_key_of(one) != packing_key_of(other))
  claim key_of(one) != packing_key_of(other)
}

fn read_text(key: Str) -> Text? { @refused.get(key) else Storage.get(:local, key) }

// Returns false if the browser refused.
fn write_text(key: Str, text: Text?) -> Bool {
  is_stored = Storage.set(:local, key, text)
  if is_stored { _ = @refused.swap_remove(key) } else { @refused[key] = text }
  is_stored
}

// What was there before goes, even if the browser refuses the new text.
fn supersede(key: Str, text: Text?) {
  if not write_text(key, text) { _ = Storage.set(:local, key, none) }
}

// Whether the browser has refused the latest save of a crossing that's under way.
pub fn is_unstored(route: Route) -> Bool { @refused.get(key_of(route)) is some(some(_)) }

// The crossing that's under way on a trail. A damaged save counts as none.
pub fn find(route: Route) -> Crossing? {
  Crossing.resume(route.trail(), try json.try_decode<SavedCrossing>(try read_text(key_of(route))))
}

// This tab has gone to a trail, and goes on from whatever is saved for it.
pub fn take_over(route: Route) {
  note_trail(route)
  @own_save = read_text(key_of(route))
}

pub fn save_move(route: Route, crossing: Crossing) {
  note_trail(route)
  @own_save = json.encode(crossing.save())

  // An earlier save mustn't outlive this one, since going back to it would take back the move.
  supersede(key_of(route), @own_save)
}

// Saves what has happened since the last move. A tab in which nobody has moved doesn't undo what
// has been played in another.
pub fn save_progress(route: Route, crossing: Crossing) {
  if not crossing.is_under_way() or read_text(key_of(route)) != @own_save { return }
  @own_save = json.encode(crossing.save())
  _ = write_text(key_of(route), @own_save)
}

pub fn wipe(route: Route) { _ = write_text(key_of(route), none) }

pub fn save_packing(route: Route, packing: SavedCrossing) {
  supersede(packing_key_of(route), json.encode(packing))
}

// The packing from the route's latest untying. A damaged one counts as none.
pub fn find_packing(route: Route) -> SavedCrossing? {
  packing = try json.try_decode<SavedCrossing>(try read_text(packing_key_of(route)))
  if Crossing.packed_as(route.trail(), packing) is none { none } else { packing }
}

pub fn note_trail(route: Route) { _ = Storage.set(:local, last_trail_key, route.name()) }

// The trail and the way that were last played, if that crossing is under way.
pub fn trail_to_resume() -> Route? {
  route = try Route.from_name(try Storage.get(:local, last_trail_key))
  if find(route) is none { none } else { route }
}
