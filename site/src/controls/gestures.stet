// What the pointer does, from a press on the cloth until that's let go or cut short.
import ../game
import ../rules/crossing { Crossing }
import ../rules/manifest { PotatoId }
import ../rules/vector { Vector, xy }
import ./aiming
import ./cursor
import ./grip
import ./second_click
import ./viewpoint

// A press that never strays this many pixels from its start hasn't dragged anything.
const tap_pixels = 8.0

// What a press is for is settled as it starts, and only one that's for aiming can lob.
type Purpose = aiming | carrying | nothing

// Only the first finger down counts, so a gesture remembers whose it is.
data Gesture {
  pointer_id: Int,
  start: Vector,
  purpose: Purpose,
  was_hand_empty: Bool,
  is_canceled: Bool = false,
}

var gesture: Gesture? = none

// Whether the pointer is carrying a potato, or would be if it were pressed.
pub live is_gripping =
  @gesture?.purpose == :carrying or (@gesture is none and grip.potato_to_carry() is not none)

pub fn may_aim() -> Bool { not @is_gripping and @gesture?.purpose != :nothing }

// A spill that the hand has just gone for is already listed as handled.
fn is_off_the_llamas(potato: PotatoId) -> Bool {
  game.attempt.cargo.manifest.places[potato] is :spilled | :handled
}

// Returns the point of the cloth that the pointer is over.
fn follow(event: PointerEvent) -> Vector {
  pixel = xy(event.x, event.y)
  cursor.follow_pointer(pixel)
  aiming.forget_key_aim()
  if @gesture is some(gesture) and pixel.distance_to(gesture.start) >= tap_pixels {
    grip.note_drag()
  }

  viewpoint.framing.cloth_point(pixel)
}

pub fn press(event: PointerEvent) {
  if event.button != 0 or @gesture is not none or second_click.is_second_half(event) { return }
  point = follow(event)
  carried = grip.potato_to_carry()
  purpose: Purpose = if carried is not none {
    :carrying
  } else if cursor.nearest_potato(is_off_the_llamas) is not none {
    :nothing
  } else {
    :aiming
  }

  @gesture = Gesture {
    pointer_id: event.id,
    start: xy(event.x, event.y),
    purpose,
    was_hand_empty: game.attempt.hand is none,
  }

  if carried is some(potato) { grip.lift(potato, point) }
  if purpose == :aiming { aiming.choose_potato_at_cursor() }
}

pub fn move(event: PointerEvent) {
  if @gesture is some(gesture) and gesture.pointer_id != event.id { return }
  game.guide_hand(:hold_at(follow(event)))
}

pub fn release(event: PointerEvent) {
  ending = @gesture else return
  if ending.pointer_id != event.id { return }
  point = follow(event)
  if ending.purpose == :aiming { aiming.throw() }
  if ending.purpose == :carrying { grip.release(point, ending.was_hand_empty) }
  @gesture = none
}

pub fn leave() {
  if @gesture is not none { return }
  cursor.forget_pointer()

  // The pointer may be on its way to the close-up's buttons.
  if grip.is_holding and cursor.pin is none { viewpoint.hold_over_basket() }
}

// A gesture that's cut short never lobs. Here its potato goes to the llama with the most room.
pub fn stop_and_put_away() {
  grip.put_away()
  stop_pointing()
}

// A phone cancels a touch just before it switches apps, so a potato waits to see if that's why.
pub fn stop_and_put_away_soon() {
  if edit @gesture is some(gesture) and gesture.purpose == :carrying {
    gesture.is_canceled = true
  } else {
    stop_and_put_away()
  }
}

// Switching away lets go of a potato as closing the page would. It can't wait for the button, since
// one that's let go in another window may never be reported.
fn stop_and_drop_in_place() {
  claim never uses Crossing.roomiest

  grip.drop_in_place()
  stop_pointing()
}

// This leaves the hand alone, so each caller first says what becomes of its potato.
fn stop_pointing() {
  @gesture = none
  cursor.forget_pointer()
  cursor.set_pin(none)
  aiming.forget_choice()
  aiming.forget_key_aim()
}

task put_away_canceled_carry {
  run while @gesture is some(gesture) and gesture.is_canceled

  await sleep(500ms)
  stop_and_put_away()
}

task watch_for_blur {
  loop {
    await Window.wait_for(["blur"])
    stop_and_drop_in_place()
  }
}

// A phone may hide the page without taking its focus.
task watch_for_hiding {
  loop {
    await Window.wait_for(["visibilitychange"])
    if not Window.is_visible() { stop_and_drop_in_place() }
  }
}
