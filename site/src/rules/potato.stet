// A potato is a rigid body made of a few overlapping discs, and no two have the same shape.
import random
import ./vector { Vector, xy }

pub data Lump { center: Vector, radius: F64 }

// What a potato can bump into. One that has spilled lies on the near side of the path, so that a
// llama can't sit on it, and it can't reach into a basket. One that's between someone's fingers
// touches nothing.
pub type Layer = among_llamas | in_basket(llama: Int) | beside_path | in_fingers

pub table can_meet(one: Layer, other: Layer) -> Bool {
  :in_fingers   | _             => false
  _             | :in_fingers   => false
  :in_basket(_) | :beside_path  => false
  :beside_path  | :in_basket(_) => false
  _             | _             => true
}

pub data Potato {
  // The lumps around the center of mass, and the same lumps where they are on the cloth.
  shape: List<Lump>,
  lumps: List<Lump>,

  // No part of it is further than this from its center.
  reach: F64,
  mass: F64,
  inertia: F64,
  position: Vector = Vector {},
  angle: F64 = 0.0,
  velocity: Vector = Vector {},
  spin: F64 = 0.0,
  layer: Layer = :among_llamas,
}

// The same number always grows the same potato.
pub fn Potato.new(number: Int) -> Potato {
  var shape = grow(number)
  mass = shape.sum(mass_of)
  center = xy(
    shape.sum(lump => lump.center.x * mass_of(lump)) / mass,
    shape.sum(lump => lump.center.y * mass_of(lump)) / mass,
  )
  for edit lump in shape { lump.center -= center }

  reach = shape.map(lump => lump.center.length() + lump.radius).max() else 0.0
  inertia =
    shape.sum(lump => mass_of(lump) * (lump.radius.powi(2) / 2.0 + lump.center.dot(lump.center)))
  Potato { shape, lumps: shape, reach, mass, inertia }
}

fn mass_of(lump: Lump) -> F64 { lump.radius * lump.radius / 500.0 }

fn grow(number: Int) -> List<Lump> {
  var rng = random.new(number + 4100)
  half_length = 6.0 + 4.5 * rng.float()
  [
    Lump { center: xy(-half_length, 0.0), radius: 10.0 + 3.0 * rng.float() },
    Lump {
      center: xy(4.0 * rng.float() - 2.0, 7.0 * rng.float() - 3.5),
      radius: 11.5 + 2.5 * rng.float(),
    },
    Lump { center: xy(half_length, 0.0), radius: 9.0 + 3.0 * rng.float() },
  ]
}

pub fn Potato.move_to(edit self, position: Vector, angle: F64) {
  @position = position
  @angle = angle
  for i, lump in @shape { @lumps[i].center = position + lump.center.rotated(angle) }
}

// The velocity of the point that's `arm` from its center.
pub fn Potato.velocity_at(self, arm: Vector) -> Vector {
  xy(@velocity.x - arm.y * @spin, @velocity.y + arm.x * @spin)
}

pub fn Potato.push(edit self, impulse: Vector, arm: Vector, twist: F64) {
  @velocity.x += impulse.x / @mass
  @velocity.y += impulse.y / @mass
  @spin += (arm.cross(impulse) + twist) / @inertia
}

pub fn Potato.top(self) -> F64 {
  @lumps.map(lump => lump.center.y - lump.radius).min() else @position.y
}
