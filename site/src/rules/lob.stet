// A lob flicks a potato straight up until it's clear of its basket, and from there it flies freely.
import ./cargo { Cargo }
import ./contacts { Rail }
import ./llama { Llama }
import ./manifest { PotatoId }
import ./tumble { gravity, step_seconds }
import ./vector { Vector, xy }

pub const lowest_peak = 50.0
pub const highest_peak = 400.0
const widest_peak = 640.0

pub const flick_speed = 900.0

pub data Lob { potato: PotatoId, from: Vector, velocity: Vector }

// An aim says where the top of the arc would be in still air, measured from where the flight
// begins.
pub fn within_reach(aim: Vector) -> Vector {
  xy(aim.x.clamp(-widest_peak, widest_peak), aim.y.clamp(-highest_peak, -lowest_peak))
}

// Returns none unless the potato is on top of a pile.
pub fn plan(cargo: Cargo, llamas: [Llama], potato: PotatoId, aim: Vector) -> Lob? {
  :on(llama) = cargo.manifest.places[potato] else return none
  position = cargo.potatoes[potato].position
  if cargo.pile(llama).any(other => covers(cargo.potatoes[other].position, position)) {
    return none
  }

  pile_top = cargo.potatoes[try cargo.top_of_pile(llama)].top()
  from = xy(position.x, min(pile_top, llamas[llama].rim().y) - 26.0)
  peak = within_reach(aim)
  seconds_up = (2.0 * -peak.y / gravity).sqrt()
  Lob { potato, from, velocity: xy(peak.x / seconds_up, -gravity * seconds_up) }
}

fn covers(upper: Vector, lower: Vector) -> Bool {
  upper.y < lower.y - 10.0 and (upper.x - lower.x).abs() < 20.0
}

// Returns true once the potato has left the fingers.
pub fn Lob.step(edit self, edit cargo: Cargo, rails: [Rail]) -> Bool {
  if not cargo.carry(@potato, @from, flick_speed) { return false }
  if cargo.release(@potato, @velocity, 3.0.copysign(@velocity.x), rails) { return true }

  // Something is in the way, so the flick goes on up.
  @from.y -= flick_speed * step_seconds
  false
}
