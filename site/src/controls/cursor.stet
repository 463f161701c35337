// Where the player is pointing, and which potato is there.
import ../game
import ../rules/manifest { PotatoId, potato_count }
import ../rules/vector { Vector }
import ./viewpoint

// A press reaches a potato's length across the cloth. Where the cloth is drawn so small that this
// is less than half of a fingertip, it reaches that many pixels instead.
const reach_on_cloth = 36.0
const least_reach_pixels = 26.0

// This is in the canvas's pixels, since the cloth can move under a pointer that's at rest.
var pointer: Vector? = none

// While restacking, a pin on the cloth stands in for the pointer until that next moves. The arrows
// move it, and the close-up sets it over the basket to keep a held potato there.
pub var pin: Vector? = none

pub live pointed_at = if @pin is none {
  @pointer.map(pixel => viewpoint.framing.cloth_point(pixel))
} else {
  @pin
}

pub fn follow_pointer(pixel: Vector) {
  @pointer = pixel
  @pin = none
}

pub fn forget_pointer() { @pointer = none }

pub fn set_pin(point: Vector?) { @pin = point }

// Returns where the pin now is. With nothing pointed at, it starts from a basket's rim.
pub fn move_pin(by: Vector) -> Vector {
  start = @pointed_at else game.attempt.herd.llamas[viewpoint.close_llama else 0].rim()
  point = viewpoint.framing.pinned(start + by)
  @pin = point
  point
}

pub fn nearest_potato(is_wanted: fn(PotatoId) -> Bool) -> PotatoId? {
  point = try @pointed_at
  framing = viewpoint.framing
  var nearest: PotatoId? = none, reach = max(reach_on_cloth, least_reach_pixels / framing.scale)
  for id in 0..potato_count {
    distance = framing.shown_at(game.attempt.cargo.potatoes[id].position).distance_to(point)
    if distance < reach and is_wanted(id) {
      nearest = id
      reach = distance
    }
  }

  nearest
}
