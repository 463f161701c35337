// Watches a crossing, and checks at every step that the manifest tells the truth, and that the
// llamas and the potatoes behave. It goes by where
// things are and how they move, and shares no code with the way that the game finds its contacts.
import ./contacts { Rail }
import ./crossing { Crossing }
import ./llama { Llama, floor_half_width, rim_half_width }
import ./manifest { Place, PotatoId, potato_count }
import ./potato { Potato }
import ./surroundings { hems_of }
import ./terrain { Terrain }
import ./tumble { gravity, step_seconds }
import ./vector { Vector, xy }

// Two things that are this close look as if they touch. A potato is about 36 long.
const whisker = 2.0

// They're the floor, the two stakes, the neck and the head.
const rails_per_llama = 5

// A basket still has a potato that overhangs its rim, or is up to three lengths above a full load.
pub const widest_load = 2.0 * rim_half_width + 36.0
const headroom = 3.0 * 36.0

// For how many steps in a row a potato may seem to be somewhere other than where it's listed. A
// load may be jolted loose for a fifth of a second, which the game counts from the step after it
// comes loose. A near miss can look like a landing for a twentieth.
fn patience(place: Place) -> Int {
  if place is :on(_) { 24 + 1 } else { 6 }
}

// A potato as it was before the latest step.
data Sighting { place: Place, position: Vector, velocity: Vector, is_held: Bool }

fn sightings(crossing: Crossing) -> List<Sighting> {
  List.filled_by(potato_count, id => {
    potato = crossing.cargo.potatoes[id]
    place = crossing.cargo.manifest.places[id]
    Sighting {
      place,
      position: potato.position,
      velocity: potato.velocity,
      is_held: potato.layer == :in_fingers,
    }
  })
}

// For how many steps a llama has been over its limit, or else within it.
data Spell { is_over: Bool = false, steps: Int = 0 }

pub type Inspector { steps_amiss: List<Int>, spells: Map<Int, Spell> = Map() }

pub fn Inspector.new() -> Inspector { Inspector { steps_amiss: List.filled(potato_count, 0) } }

pub fn Inspector.watch(edit self, edit crossing: Crossing, seconds: F64) {
  until = crossing.seconds() + seconds
  while crossing.seconds() < until {
    earlier_rails = crossing.herd.rails()
    earlier = sightings(crossing)
    _ = crossing.step()
    expect_all_on_the_cloth(crossing)
    @expect_all_where_listed(crossing, earlier)
    expect_none_fallen_off_within_its_basket(crossing, earlier)
    expect_none_let_go_inside_anything(crossing, earlier)
    expect_none_shot_out(crossing.cargo.potatoes, earlier)
    expect_none_through_a_rail(crossing, earlier, earlier_rails)
    @expect_bodies_to_follow_loads(crossing, earlier)
  }

  // No moment of an honest game is mistaken for a damaged save.
  expect Crossing.resume(crossing.trail, crossing.save()) is not none
}

fn expect_all_on_the_cloth(crossing: Crossing) {
  hems = hems_of(crossing.trail)
  for potato in crossing.cargo.potatoes {
    expect 0.0 < crossing.herd.terrain.ground_y(potato.position.x) - potato.position.y < 1000.0
    expect hems.left - 30.0 < potato.position.x < hems.right + 30.0
  }
}

fn Inspector.expect_all_where_listed(edit self, crossing: Crossing, earlier: [Sighting]) {
  potatoes = crossing.cargo.potatoes
  rails = crossing.herd.rails()
  var mislisted = List<(PotatoId, Place, Vector)>()
  for clump in clumps(potatoes) {
    is_down = clump.any(id => touches_ground(potatoes[id], crossing.herd.terrain))
    props = rails.filter(rail => clump.any(id => touches_rail(potatoes[id], rail)))
    is_colliding_in_air = clump.size > 1 and not is_down and props.is_empty()
    fliers = clump.filter(id => crossing.cargo.manifest.places[id] == :midair)
    for id in clump {
      place = crossing.cargo.manifest.places[id]
      is_airborne = are_falling([id], potatoes, earlier) or is_colliding_in_air
      basket = floor_under(potatoes[id].position, rails)
      is_just_let_go = earlier[id].is_held and potatoes[id].layer != :in_fingers
      is_as_listed = match place {
        :on(llama)
          if basket is some(owner)
            and owner != llama
            and not is_airborne
            and lies_on_pile(crossing, id, owner) => false
        :on(llama) => props.any(rail => rail.llama == llama)
          or (is_airborne and is_over_basket(crossing, llama, id, spread: widest_load))
        :spilled => is_down or is_airborne
        :midair => is_airborne
          or are_falling(fliers, potatoes, earlier)
          or is_being_flicked(crossing, id, earlier[id])
        :handled => is_airborne or crossing.hand?.potato == id or is_just_let_go
      }

      @steps_amiss[id] = if is_as_listed { 0 } else { @steps_amiss[id] + 1 }

      // A spilled potato may bounce, but it has to have come down first, and not in a basket.
      is_new_spill = place == :spilled and earlier[id].place != :spilled
      is_false_spill = is_new_spill and (not is_down or basket is not none)
      if is_false_spill or @steps_amiss[id] > patience(place) {
        mislisted.push((id, place, potatoes[id].position))
      }
    }
  }

  expect mislisted == []
}

// A load that lies on the pile in a basket belongs to that llama, whatever else it leans on.
fn lies_on_pile(crossing: Crossing, id: PotatoId, llama: Int) -> Bool {
  (potatoes, rails) = (crossing.cargo.potatoes, crossing.herd.rails())
  pile = crossing.cargo.pile(llama)
    .filter(other => floor_under(potatoes[other].position, rails) == llama)
  pile.any(other => touch(potatoes[id], potatoes[other]))
    or rails.any(rail => rail.llama == llama and touches_rail(potatoes[id], rail))
}

// The stakes lean outward, so a basket's `spread` is least at its floor and most at its rim.
fn is_over_basket(crossing: Crossing, number: Int, id: PotatoId, spread: F64) -> Bool {
  llama = crossing.herd.llamas[number]
  floor = llama.rails(number)[0]
  offset = (seen_from(floor, crossing.cargo.potatoes[id].position) - xy(0.5, 0.0))
    * floor.from.distance_to(floor.to)
  offset.x.abs() < spread / 2.0 and 0.0 < -offset.y < llama.load_height + headroom
}

fn expect_none_fallen_off_within_its_basket(crossing: Crossing, earlier: [Sighting]) {
  for id in 0..potato_count {
    :on(llama) = earlier[id].place else continue
    if crossing.cargo.manifest.places[id] != :midair { continue }
    expect not is_over_basket(crossing, llama, id, spread: 2.0 * floor_half_width)
  }
}

fn floor_under(point: Vector, rails: [Rail]) -> Int? {
  for llama in 0..rails.size / rails_per_llama {
    from_floor = seen_from(rails[llama * rails_per_llama], point)
    if 0.0 < from_floor.x < 1.0 and from_floor.y < 0.0 { return llama }
  }

  none
}

fn Inspector.expect_bodies_to_follow_loads(edit self, crossing: Crossing, earlier: [Sighting]) {
  for number, llama in crossing.herd.llamas {
    load = earlier.count(seen => seen.place == :on(number))
    is_over = load > crossing.trail.bearers[number].limit
    edit spell = @spells.get_or_insert(number, Spell {})
    spell = Spell { is_over, steps: if is_over == spell.is_over { spell.steps + 1 } else { 0 } }
    expect_posture(llama, is_over, spell.steps)
  }
}

// However its load was changing before, a llama is all the way down or up within a second.
pub fn expect_posture(llama: Llama, is_over: Bool, steps: Int) {
  height = llama.feet.origin.y - llama.body().origin.y
  expect 33.9 < height < 88.1
  if steps >= 120 {
    expect if is_over { height < 34.1 } else { height > 87.0 }
  }
}

fn expect_none_let_go_inside_anything(crossing: Crossing, earlier: [Sighting]) {
  for id, potato in crossing.cargo.potatoes {
    if not earlier[id].is_held or potato.layer == :in_fingers { continue }
    expect not crossing.herd.rails().any(rail => is_squashed(potato, rail))
    for other_id, other in crossing.cargo.potatoes {
      if other_id == id or other.layer == :in_fingers { continue }
      expect not are_within(-6.0, potato, other)
    }
  }
}

// A potato gets its speed from a throw, from falling, from a neighbor or from a basket, and no
// basket moves faster than 200.
fn expect_none_shot_out(potatoes: [Potato], earlier: [Sighting]) {
  for id, potato in potatoes {
    unexplained = potato.velocity.length() - 200.0
    if earlier[id].is_held or earlier[id].velocity.length() > unexplained { continue }
    expect earlier.any(
      other => other.position.distance_to(potato.position) < 150.0
        and other.velocity.length() > unexplained
    )
  }
}

// Only a potato that's in the fingers, or beside the path, may pass through a llama or its basket.
// Any other may dent a llama's wool, but it can't sink into a floor or a stake.
fn expect_none_through_a_rail(crossing: Crossing, earlier: [Sighting], earlier_rails: [Rail]) {
  rails = crossing.herd.rails()
  for id, potato in crossing.cargo.potatoes {
    seen = earlier[id]
    if seen.is_held or seen.place == :spilled { continue }
    for i, rail in rails {
      if (rail.from.x - potato.position.x).abs() > 120.0 { continue }
      expect not has_crossed(seen.position, earlier_rails[i], potato.position, rail)
      if i % rails_per_llama < 3 { expect not is_squashed(potato, rail) }
    }
  }
}

// The rail has sunk into it by about half of a lump's radius.
fn is_squashed(potato: Potato, rail: Rail) -> Bool {
  touches_line(potato, rail.from, rail.to, rail.radius - whisker - 6.0)
}

// Whether a point has gone from one side of a moving rail to the other, between the rail's ends.
pub fn has_crossed(start: Vector, rail_at_start: Rail, end: Vector, rail_at_end: Rail) -> Bool {
  (before, after) = (seen_from(rail_at_start, start), seen_from(rail_at_end, end))
  before.y * after.y < 0.0 and 0.0 <= before.toward(after, before.y / (before.y - after.y)).x <= 1.0
}

// Here the rail runs along the x axis, from 0 to 1.
fn seen_from(rail: Rail, point: Vector) -> Vector {
  (along, offset) = (rail.to - rail.from, point - rail.from)
  xy(along.dot(offset), along.cross(offset)) / along.dot(along)
}

// Nothing but gravity has changed how fast these are rising or dropping, taken together, and each
// has moved to match.
fn are_falling(ids: [PotatoId], potatoes: [Potato], earlier: [Sighting]) -> Bool {
  lift = ids.sum(
    id => potatoes[id].mass
      * (earlier[id].velocity.y + gravity * step_seconds - potatoes[id].velocity.y)
  )
  lift.abs() < 1e-6
    and ids.all(
      id => potatoes[id].position.distance_to(
        earlier[id].position + potatoes[id].velocity * step_seconds
      ) < 1e-6
    )
}

// The latest lob's potato is going straight up.
fn is_being_flicked(crossing: Crossing, id: PotatoId, earlier: Sighting) -> Bool {
  position = crossing.cargo.potatoes[id].position
  crossing.arcs.last()?.potato == id
    and position.x == earlier.position.x
    and position.y < earlier.position.y
}

// Sorts the potatoes into groups that touch, directly or through others.
fn clumps(potatoes: [Potato]) -> List<List<PotatoId>> {
  var loose: List<PotatoId> = List.filled_by(potato_count, id => id)
  var found = List<List<PotatoId>>()
  while loose.pop() is some(first) {
    var clump: List<PotatoId> = [first], next = 0
    while next < clump.size {
      for at in reverse 0..loose.size {
        if touch(potatoes[clump[next]], potatoes[loose[at]]) { clump.push(loose.swap_remove(at)) }
      }

      next += 1
    }

    found.push(clump)
  }

  found
}

// Two that are flying apart may have touched when the step began.
fn touch(a: Potato, b: Potato) -> Bool {
  if (a.position.x - b.position.x).abs() > 2.0 * (a.reach + b.reach) { return false }
  are_within(whisker + a.velocity.distance_to(b.velocity) * step_seconds, a, b)
}

fn are_within(within: F64, a: Potato, b: Potato) -> Bool {
  a.position.distance_to(b.position) < a.reach + b.reach + within
    and a.lumps.any(
      one => b.lumps.any(
        other => one.center.distance_to(other.center) < one.radius + other.radius + within
      )
    )
}

fn touches_rail(potato: Potato, rail: Rail) -> Bool {
  touches_line(potato, rail.from, rail.to, rail.radius)
}

fn touches_ground(potato: Potato, terrain: Terrain) -> Bool {
  if terrain.ground_y(potato.position.x) - potato.position.y > 2.0 * potato.reach { return false }
  any i in -3..3 {
    (left, right) = (potato.position.x + F64(i) * 8.0, potato.position.x + F64(i + 1) * 8.0)
    touches_line(potato, xy(left, terrain.ground_y(left)), xy(right, terrain.ground_y(right)), 0.0)
  }
}

fn touches_line(potato: Potato, from: Vector, to: Vector, thickness: F64) -> Bool {
  within = potato.reach + thickness + whisker
  if not (min(from.x, to.x) - within < potato.position.x < max(from.x, to.x) + within) {
    return false
  }

  along = (to - from).direction()
  potato.lumps.any(lump => {
    nearest = from + along * (lump.center - from).dot(along).clamp(0.0, from.distance_to(to))
    lump.center.distance_to(nearest) < lump.radius + thickness + whisker
  })
}
