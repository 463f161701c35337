// Which potato flies next, and where it's aimed, by the pointer or the keys.
import ../game
import ../rules/lob { Lob }
import ../rules/manifest { PotatoId }
import ../rules/vector { Vector, xy }
import ./cursor
import ./gestures
import ./tools

const straight_up = xy(0.0, -340.0)

// A potato that was picked out to be lobbed, in place of the usual one.
var chosen: PotatoId? = none

// Where the keys have aimed, until the pointer next moves.
var key_aim: Vector? = none

// Unless another was chosen, the next to fly is the top one on a seated llama.
pub live next_to_fly: PotatoId? = if @chosen is some(potato) and can_fly(potato) {
  potato
} else {
  top_of_seated_pile()
}

pub live planned_lob: Lob? = plan_lob()

fn can_fly(potato: PotatoId) -> Bool { game.attempt.plan(potato, Vector {}) is not none }

fn top_of_seated_pile() -> PotatoId? {
  game.attempt.cargo.top_of_pile(try game.attempt.cargo.manifest.first_seated())
}

// The pointer shows the top of the arc. Bringing it back down to the piles calls the lob off.
fn aim() -> Vector? {
  if @key_aim is not none { return @key_aim }
  if tools.current != :lob or not gestures.may_aim() { return none }
  offset = (try cursor.pointed_at) - (try game.attempt.plan(try @next_to_fly, Vector {})).from
  if offset.y < -20.0 { offset } else { none }
}

fn plan_lob() -> Lob? {
  if game.attempt.is_finished() or game.attempt.needs_packing() { return none }
  game.attempt.plan(try @next_to_fly, try aim())
}

pub fn throw() {
  potato = @next_to_fly else return
  if game.throw(potato, aim() else return) { @chosen = none }
}

pub fn nudge(by: Vector) { @key_aim = lob.within_reach((aim() else straight_up) + by) }

// If nothing has been aimed, the lob goes straight up.
pub fn throw_by_key() {
  nudge(Vector {})
  throw()
}

pub fn forget_key_aim() { @key_aim = none }

pub fn forget_choice() { @chosen = none }

pub fn choose_potato_at_cursor() {
  if cursor.nearest_potato(can_fly) is some(potato) { @chosen = potato }
}

fn bearer_of_next() -> Int? {
  :on(llama) = game.attempt.cargo.manifest.places[try @next_to_fly] else return none
  llama
}

pub fn choose_next_pile() {
  herd_size = game.attempt.herd.llamas.size
  current = bearer_of_next() else -1
  for ahead in 1..=herd_size {
    @chosen = game.attempt.cargo.top_of_pile((current + ahead) % herd_size)
    if @chosen is not none { return }
  }
}

// Goes round the potatoes that are uncovered on the same pile.
pub fn choose_next_potato() {
  current = @next_to_fly else return
  uncovered = game.attempt.cargo.pile(bearer_of_next() else return).filter(id => can_fly(id))
  @chosen = uncovered.first_where(id => id > current) else uncovered[0]
}

// Moves the potato that would fly next to a neighboring llama, by hand.
pub fn hand_along(places_back: Int) {
  potato = @next_to_fly else return
  llama = (bearer_of_next() else return) + places_back
  if not (0 <= llama < game.attempt.herd.llamas.size) { return }
  if game.pick_up(potato, :pack_on(llama)) { @chosen = none }
}
