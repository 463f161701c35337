// What's in view: the whole herd, or a close-up of one llama's basket.
import ../camera { Camera }
import ../game
import ../rules/crossing { Crossing }
import ../rules/vector { Vector, xy }
import ./cursor
import ./grip
import ./tools

var screen = xy(1280.0, 640.0)

// The llama that's in close-up. The finish is always seen whole.
var looked_at: Int? = none
pub live close_llama: Int? = if game.attempt.is_finished() { none } else { @looked_at }

pub live framing = if @close_llama is some(llama) {
  Camera.close_up(game.attempt, llama, @screen)
} else {
  Camera(game.attempt, @screen)
}

pub fn resize(size: Vector) { @screen = size }

pub fn show_whole_herd() { @looked_at = none }

// The close-up is part of Restack. It opens on a llama that's short of a load, or else the sitter.
pub fn toggle_close_up() {
  claim never uses Crossing.pick_up
  claim never uses Crossing.throw
  claim never uses Crossing.step

  if @looked_at is not none { return show_whole_herd() }
  tools.slip_into_restack()
  manifest = game.attempt.cargo.manifest
  look_at(manifest.first_with_room() else manifest.first_seated() else 0)
}

// The pin comes along, and so does a potato that's being held.
pub fn look_at(llama: Int) {
  claim never uses Crossing.pick_up
  claim never uses Crossing.throw
  claim never uses Crossing.step

  if not (0 <= llama < game.attempt.herd.llamas.size) { return }
  @looked_at = llama
  if grip.is_holding or cursor.pin is not none { hold_over_basket() }
}

pub fn look_along(places_back: Int) { look_at((@close_llama else return) + places_back) }

fn over_basket() -> Vector? {
  number = try @close_llama
  llama = game.attempt.herd.llamas[number]
  height = game.attempt.cargo.height_to_clear(number, llama)
  llama.basket().origin - xy(0.0, height + 30.0)
}

// Does nothing outside a close-up.
pub fn hold_over_basket() {
  point = over_basket() else return
  cursor.set_pin(point)
  game.guide_hand(:hold_at(point))
}

// Brings the nearest spill into the close-up, and holds it there.
pub fn fetch_spill() {
  point = over_basket() else return
  if game.attempt.hand is not none { return }
  grip.lift(game.attempt.cargo.spill_nearest(point) else return, point)
  cursor.set_pin(point)
}

// Time and Undo can both move a basket, so the page comes through here for them.
pub fn advance(seconds: F64) { ride_along(() => game.advance(seconds)) }

pub fn undo() { ride_along(() => game.undo()) }

// A close-up rides with its basket as the llama sits or walks, and the hand and the pin keep up.
fn ride_along(play: fn()) {
  llama = @close_llama else return play()
  start = game.attempt.herd.llamas[llama].basket().origin
  play()
  shift = game.attempt.herd.llamas[llama].basket().origin - start
  cursor.set_pin(cursor.pin.map(point => point + shift))
  if game.attempt.hand?.errand is some(:hold_at(point)) { game.guide_hand(:hold_at(point + shift)) }
}
