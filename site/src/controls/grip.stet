// Lifting a potato, steering and turning it, and letting it go, by the pointer or the keys.
import ../game
import ../rules/manifest { PotatoId }
import ../rules/vector { Vector }
import ./cursor
import ./tools
import ./viewpoint

// How far one press of a key or a button turns a potato.
pub const turn_angle = 1.0 / 3.0

// The last thing that was done to the potato in the hand. This outlasts a press, since a click may
// let go of a potato that the keys have lifted and turned.
type Handling = lifted | dragged | turned
var handling = Handling.lifted

// What becomes of a potato when the press that's carrying it ends. If it has only been lifted, that
// was a tap. In a close-up one tap lifts it and another sets it down, so it can be turned between.
type Fate = set_down | put_away | keep_holding

table fate_on_release(last: Handling, is_close_up: Bool, was_hand_empty: Bool) -> Fate {
  :dragged or :turned | _     | _     => :set_down
  :lifted             | false | _     => :put_away
  :lifted             | true  | true  => :keep_holding
  :lifted             | true  | false => :set_down
}

pub live is_holding = game.attempt.hand?.errand is some(:hold_at(_))

// A potato that the keys are holding can be taken over by the pointer.
pub fn potato_to_carry() -> PotatoId? {
  if game.attempt.hand is some(hand) {
    return if @is_holding { hand.potato } else { none }
  }

  cursor.nearest_potato(id => match game.attempt.cargo.manifest.places[id] {
    :spilled => true
    :on(_) => tools.current == :restack
    :midair | :handled => false
  })
}

pub fn lift(potato: PotatoId, to: Vector) {
  if game.attempt.hand is none { @handling = :lifted }
  _ = game.pick_up(potato, :hold_at(to))
}

pub fn note_drag() { @handling = :dragged }

pub fn turn(angle: F64) {
  game.turn_hand(angle)
  if angle != 0.0 { @handling = :turned }
}

// `was_hand_empty` is about the moment when the press began.
pub fn release(point: Vector, was_hand_empty: Bool) {
  match fate_on_release(@handling, viewpoint.close_llama is not none, was_hand_empty) {
    :set_down => game.guide_hand(:drop_at(point))
    :put_away => put_away()
    :keep_holding => viewpoint.hold_over_basket()
  }
}

// Sends a held potato to the llama with the most room.
pub fn put_away() {
  if game.attempt.hand is some(hand) {
    game.guide_hand(:pack_on(game.attempt.roomiest(hand.potato)))
  }
}

pub fn drop_in_place() {
  if game.attempt.hand is some(hand) { game.guide_hand(hand.letting_go().errand) }
}

// The close-up is for finer work, so there the arrows take half steps.
pub fn nudge(by: Vector) {
  step = if viewpoint.close_llama is none { by } else { by / 2.0 }
  game.guide_hand(:hold_at(cursor.move_pin(step)))
}

pub fn lift_or_drop_by_key() {
  point = cursor.move_pin(Vector {})
  if game.attempt.hand is not none {
    game.guide_hand(:drop_at(point))
  } else if potato_to_carry() is some(potato) {
    lift(potato, point)
  }
}
