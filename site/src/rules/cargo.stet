// The potatoes themselves, together with a manifest that follows where they really are.
import ./contacts { Rail }
import ./llama { Llama }
import ./manifest { Limits, Manifest, Place, PotatoId, potato_count }
import ./potato { Layer, Potato }
import ./support { Support }
import ./surroundings { Surroundings }
import ./tumble { Solver, fastest_fall, highest_drop, most_steps, step_seconds }
import ./vector { Vector, xy }

// This many steps are a fifth of a second.
const longest_jolt = 24

pub type Cargo {
  pub readonly manifest: Manifest,
  pub readonly potatoes: List<Potato>,
  solver: Solver,

  // For how many steps nothing has held each potato up.
  steps_adrift: List<Int>,
}
  claim @potatoes.size == potato_count

// The potatoes start out of everything's way, until each is put somewhere.
pub fn Cargo.new(take limits: Limits) -> Cargo {
  Cargo {
    manifest: Manifest(limits),
    potatoes: List.filled_by(potato_count, number => Potato {
      ..Potato(number),
      layer: :in_fingers,
    }),
    solver: Solver(),
    steps_adrift: List.filled(potato_count, 0),
  }
}

// A potato's shape follows from its number, and its layer from where it is.
pub data SavedPotato {
  place: Place,
  position: Vector,
  angle: F64,
  velocity: Vector,
  spin: F64,
  steps_adrift: Size,
}

pub data SavedCargo { potatoes: List<SavedPotato>, solver: Solver }

pub fn Cargo.save(self) -> SavedCargo {
  potatoes = List.filled_by(potato_count, id => {
    potato = @potatoes[id]
    SavedPotato {
      place: @manifest.places[id],
      position: potato.position,
      angle: potato.angle,
      velocity: potato.velocity,
      spin: potato.spin,
      steps_adrift: @steps_adrift[id],
    }
  })

  SavedCargo { potatoes, solver: @solver }
}

fn SavedPotato.is_possible(self, is_in_fingers: Bool, around: Surroundings) -> Bool {
  around.has_room_at(@position, is_in_fingers: is_in_fingers)
    and @angle.is_finite()
    and @velocity.length() <= fastest_fall
    and @spin.abs() <= fastest_fall
    and @steps_adrift <= most_steps
}

// `in_fingers` are the potatoes that are being held or flicked. Returns none if no cargo could have
// been saved like that.
pub fn Cargo.resume(
  take limits: Limits,
  saved: SavedCargo,
  in_fingers: [PotatoId],
  around: Surroundings,
) -> Cargo? {
  claim if result is some(resumed) {
    resumed.manifest.limits == old limits
      and saved.potatoes.size == potato_count
      and every id, each in saved.potatoes {
        resumed.manifest.places[id] == each.place
          and identical(resumed.potatoes[id].position, each.position)
      }
  }

  listed = try Manifest.resume(limits, saved.potatoes.map(each => each.place))
  if not saved.solver.is_possible() { return none }
  var potatoes = List<Potato>()
  for id, each in saved.potatoes {
    if not each.is_possible(in_fingers.has(id), around) { return none }
    var potato = Potato { ..Potato(id), velocity: each.velocity, spin: each.spin }
    potato.move_to(each.position, each.angle)
    potato.layer = if in_fingers.has(id) {
      :in_fingers
    } else if each.place == :spilled {
      :beside_path
    } else {
      around.layer_at(each.position)
    }

    potatoes.push(potato)
  }

  steps_adrift = saved.potatoes.map(each => Int(each.steps_adrift))
  Cargo { manifest: listed, potatoes, solver: saved.solver, steps_adrift }
}

pub fn Cargo.put(edit self, id: PotatoId, position: Vector) {
  @manifest.record(id, :picked_up)
  edit potato = @potatoes[id]
  potato.move_to(position, potato.angle)
  potato.layer = :among_llamas
}

pub fn Cargo.spill(edit self, id: PotatoId, position: Vector) {
  @put(id, position)
  @rest_on(id, :ground)
}

pub fn Cargo.pick_up(edit self, id: PotatoId) {
  @manifest.record(id, :picked_up)
  @potatoes[id].layer = :in_fingers
}

pub fn Cargo.flick(edit self, id: PotatoId) {
  @manifest.record(id, :flicked)
  @potatoes[id].layer = :in_fingers
}

// Moves a potato that's being held one step toward `target`, and returns true if it has got there.
pub fn Cargo.carry(edit self, id: PotatoId, target: Vector, speed: F64) -> Bool {
  edit potato = @potatoes[id]
  remaining = potato.position.distance_to(target)
  reach = speed * step_seconds
  potato.move_to(potato.position.toward(target, reach / max(remaining, reach)), potato.angle)
  remaining <= reach
}

pub fn Cargo.turn(edit self, id: PotatoId, angle: F64) {
  edit potato = @potatoes[id]
  potato.move_to(potato.position, potato.angle + angle)
}

// Returns false, and keeps hold of it, if it's inside something.
pub fn Cargo.release(edit self, id: PotatoId, velocity: Vector, spin: F64, rails: [Rail]) -> Bool {
  if contacts.clearance(@potatoes[id], @potatoes, rails) < -1.0 { return false }
  edit potato = @potatoes[id]
  potato.velocity = velocity
  potato.spin = spin
  potato.layer = :among_llamas
  true
}

// A load goes into midair by itself only from outside its own basket.
pub spec fn falls_only_from_outside(
  before: Place,
  after: Place,
  at: Vector,
  llamas: [Llama],
) -> Bool {
  if before is :on(llama) and after == :midair {
    llamas.get(llama) is some(bearer) and not bearer.keeps_loose_load_at(at)
  } else {
    true
  }
}

// Returns true if a potato has just landed.
pub fn Cargo.step(edit self, around: Surroundings) -> Bool {
  spec places = old @manifest.places
  claim @manifest.limits == old @manifest.limits
  claim every id in 0..potato_count {
    if places[id] == :spilled { @manifest.places[id] == :spilled }
  }

  claim every id in 0..potato_count {
    if places[id] is :spilled | :handled { @manifest.places[id] != :midair }
  }

  claim every id in 0..potato_count {
    falls_only_from_outside(places[id], @manifest.places[id], @potatoes[id].position, around.llamas)
  }

  for id, place in @manifest.places {
    edit potato = @potatoes[id]
    if place == :midair { potato.velocity.x += around.wind * step_seconds }
    potato.velocity = around.hems.turn_back(potato.position, potato.velocity)
  }

  touching = @solver.step(edit @potatoes, around.rails, around.terrain)
  for edit potato in @potatoes {
    if potato.layer is :beside_path | :in_fingers { continue }
    potato.layer = around.layer_at(potato.position)
  }

  var has_landed = false
  for id, found in support.find(touching, @potatoes.map(potato => potato.layer)) {
    invariant every other in 0..potato_count {
      if other >= id or places[other] == :spilled {
        @manifest.places[other] == places[other]
      } else if places[other] == :handled {
        @manifest.places[other] != :midair
      }
    }

    invariant every done in 0..potato_count {
      falls_only_from_outside(
        places[done],
        @manifest.places[done],
        @potatoes[done].position,
        around.llamas,
      )
    }

    if found is some(holder) {
      if @manifest.places[id] is :midair | :handled { has_landed = true }
      @rest_on(id, holder)
    } else {
      @steps_adrift[id] += 1
      if @has_fallen(id, around.llamas) { @manifest.record(id, :fell) }
    }
  }

  has_landed
}

// A load that nothing is holding up still counts through a short jolt, and after that for as long
// as it only tumbles within its own basket.
fn Cargo.has_fallen(self, id: PotatoId, llamas: [Llama]) -> Bool {
  :on(bearer) = @manifest.places[id] else return false
  @steps_adrift[id] > longest_jolt
    and not llamas[bearer].keeps_loose_load_at(@potatoes[id].position)
}

fn Cargo.rest_on(edit self, id: PotatoId, holder: Support) {
  @steps_adrift[id] = 0
  match holder {
    :ground => {
      @manifest.record(id, :hit_ground)
      @potatoes[id].layer = :beside_path
    }
    :llama(number) => if @manifest.places[id] != :spilled {
      @manifest.record(id, :landed_on(number))
    }
  }
}

// A gentle sway counts as rest.
pub fn Cargo.is_at_rest(self) -> Bool { @potatoes.all(potato => potato.velocity.length() < 45.0) }

pub fn Cargo.pile(self, llama: Int) -> List<PotatoId> {
  var pile = List<PotatoId>()
  for id, place in @manifest.places {
    if place == :on(llama) { pile.push(id) }
  }

  pile
}

pub fn Cargo.top_of_pile(self, llama: Int) -> PotatoId? {
  @pile(llama).min_by(id => @potatoes[id].position.y.ordered_bits())
}

pub fn Cargo.spill_nearest(self, point: Vector) -> PotatoId? {
  ids: List<PotatoId> = List.filled_by(potato_count, id => id)
  ids
    .filter(id => @manifest.places[id] == :spilled)
    .min_by(id => @potatoes[id].position.distance_to(point).ordered_bits())
}

// How far a llama's pile rises above the floor of its basket.
pub fn Cargo.height_of_pile(self, number: Int, llama: Llama) -> F64 {
  floor = llama.basket().origin.y
  floor - (@pile(number).map(id => @potatoes[id].top()).min() else floor)
}

// How far above the basket's floor something has to be to clear both the pile and the stakes.
pub fn Cargo.height_to_clear(self, number: Int, llama: Llama) -> F64 {
  max(@height_of_pile(number, llama), llama.stake_height)
}

// Where a potato that's being held ends up if it's lowered from the sky to `wanted`. It stops short
// if anything is in the way.
pub fn Cargo.lower(self, id: PotatoId, wanted: Vector, around: Surroundings) -> Vector {
  var probe = copy @potatoes[id]
  x = wanted.x.clamp(around.hems.left, around.hems.right)
  ground_y = around.terrain.ground_y(x)
  lowest = min(wanted.y, ground_y - probe.reach - 4.0)
  var y = ground_y - 600.0
  while y < lowest {
    probe.move_to(xy(x, y), probe.angle)
    room = contacts.clearance(probe, @potatoes, around.rails)
    if room < 1.0 { break }
    y += room
  }

  xy(x, min(y, lowest))
}

// The deepest place in a llama's basket into which a potato that's being held can be lowered.
pub fn Cargo.hollow(self, id: PotatoId, llama: Llama, around: Surroundings) -> Vector {
  floor = llama.basket().origin
  var deepest = @lower(id, floor, around)
  for offset in [-28.0, 28.0, -19.0, 19.0, -10.0, 10.0] {
    spot = @lower(id, floor + xy(offset, 0.0), around)
    if spot.y > deepest.y - 0.5 { deepest = spot }
  }

  deepest
}
