// Everything that a potato can meet, other than another potato.
import ./contacts { Rail }
import ./herd { Herd, spacing }
import ./llama { Llama }
import ./potato { Layer }
import ./terrain { Terrain }
import ./trail { Trail }
import ./tumble { highest_drop }
import ./vector { Vector, xy }

// The cloth has a hem at each end, which no potato gets past.
pub data Hems { left: F64, right: F64 }

pub fn hems_of(trail: Trail) -> Hems {
  Hems { left: F64(-trail.bearers.size * spacing - 60), right: F64(trail.length + 420) }
}

pub fn Hems.turn_back(self, position: Vector, velocity: Vector) -> Vector {
  if position.x < @left { return xy(max(velocity.x, 20.0), velocity.y) }
  if position.x > @right { return xy(min(velocity.x, -20.0), velocity.y) }
  velocity
}

pub data Surroundings {
  llamas: [Llama],
  rails: [Rail],
  terrain: read Terrain,
  wind: F64,
  hems: Hems,
}

pub fn Surroundings.new(trail: Trail, herd: Herd, rails: [Rail], wind: F64 = 0.0) -> Surroundings {
  Surroundings { llamas: herd.llamas, rails, terrain: herd.terrain, wind, hems: hems_of(trail) }
}

// Whether a potato could be at this point. One that's hurled at a hem gets a little way past it,
// and one that's in the fingers can cut through a hill.
pub fn Surroundings.has_room_at(self, point: Vector, is_in_fingers: Bool = false) -> Bool {
  deepest = if is_in_fingers { 400.0 } else { 20.0 }
  @hems.left - 200.0 <= point.x <= @hems.right + 200.0
    and -highest_drop <= point.y - @terrain.ground_y(point.x) <= deepest
}

pub fn Surroundings.layer_at(self, point: Vector) -> Layer {
  basket = @llamas.find_where(llama => llama.counts_in_pile(point))
  if basket is some(llama) { :in_basket(llama) } else { :among_llamas }
}
