// One attempt at one trail.
import json { Json }
import ./cargo { Cargo, SavedCargo }
import ./contacts { Rail }
import ./first_load
import ./hand { Errand, Hand }
import ./herd { Herd, SavedHerd }
import ./lob { Lob }
import ./manifest { Place, PotatoId, potato_count }
import ./surroundings { Surroundings }
import ./trail { Trail }
import ./tumble { fastest_fall, most_steps, step_seconds }
import ./vector { Vector, xy }

// A double click would otherwise send two potatoes along the same arc.
const steps_between_lobs = 60

// The load has to stay put for this long at the end of the trail.
const steps_to_settle = 75

pub type Noise = landing | bump

// The path that one lob took, up to its first landing.
pub data Arc { potato: PotatoId, points: List<Vector>, is_complete: Bool = false }

pub type Crossing {
  pub readonly trail: Trail,
  pub readonly herd: Herd,
  pub readonly cargo: Cargo,
  pub readonly hand: Hand? = none,
  pub readonly arcs: List<Arc> = [],

  // How many potatoes have been moved by hand since the first lob, or the herd's first step.
  pub readonly pickups: Int = 0,
  has_touched_a_potato: Bool = false,
  flick: Lob? = none,
  rails: List<Rail>,
  steps: Int = 0,
  next_lob_step: Int = 0,
  steps_settled: Int = 0,
}
  claim if @steps_settled > 0 {
    @herd.march.has_arrived() and @cargo.manifest.is_all_loaded()
  }
  // A tied herd has never moved, and its packing has cost nothing.
  claim if @trail.way == :hand_packed and @arcs.is_empty() {
    @herd.march.distance == 0 and @pickups == 0
  }

pub fn Crossing.new(take trail: Trail) -> Crossing {
  claim result.score() == 0 and result.herd.is_at_start_of(old trail)
  claim not result.is_under_way()
  claim result.is_tied() == (old trail.way == :hand_packed)

  train = Herd(trail)
  rails = train.rails()
  load = first_load.of(trail, Surroundings(trail, train, rails))
  Crossing { trail, herd: train, cargo: load, rails }
}

pub fn Crossing.seconds(self) -> F64 { F64(@steps) * step_seconds }

pub fn Crossing.wind(self) -> F64 { @trail.wind.at(@seconds()) }

// A hand-packed herd is tied to its post until the first lob.
pub fn Crossing.is_tied(self) -> Bool { @trail.way == :hand_packed and @arcs.is_empty() }

// The first lob is refused until all 41 are aboard.
pub fn Crossing.needs_packing(self) -> Bool { @is_tied() and not @cargo.manifest.is_all_loaded() }

pub fn Crossing.step(edit self) -> List<Noise> {
  spec start = old @herd.march.distance
  spec is_way_clear = start < old @herd.march.length and old @herd.march.holdup() is none
  spec places = old @cargo.manifest.places
  spec limits = old @cargo.manifest.limits

  // The herd moves only under a flying potato, and never away from one that needs reloading.
  claim if @herd.march.distance != start {
    places.has(:midair) and not places.has(:spilled) and not places.has(:handled)
  }

  // No llama is ever made to take a step with more than it agreed to carry.
  claim if @herd.march.distance != start {
    every llama in 0..limits.size { places.count(place => place == :on(llama)) <= limits[llama] }
  }

  // Neither the limits nor the trail's end can shift on the way.
  claim @cargo.manifest.limits == limits and @herd.march.length == old @herd.march.length

  // It never goes backward, and it goes forward whenever it may.
  claim @herd.march.distance >= start
  claim if old @cargo.manifest.may_walk() and is_way_clear and not old @is_tied() {
    @herd.march.distance > start
  }

  // A tied herd never moves, and waiting neither ties nor unties one.
  claim if old @is_tied() { @herd.march.distance == start }
  claim @is_tied() == old @is_tied()

  claim herd.ducks_only_by_sitting(old @herd, @herd, old @cargo.manifest)
  claim @herd.has_ducked_wherever_down()

  // Neither a bounce nor a drop from the hand counts as being in midair.
  claim every id in 0..potato_count {
    if places[id] is :spilled | :handled { @cargo.manifest.places[id] != :midair }
  }

  // A potato that only tumbles within its own basket gives the herd nothing to walk under.
  claim every id in 0..potato_count {
    cargo.falls_only_from_outside(
      places[id],
      @cargo.manifest.places[id],
      @cargo.potatoes[id].position,
      @herd.llamas,
    )
  }

  // No spill gets back aboard by itself.
  claim every id in 0..potato_count {
    if places[id] == :spilled { @cargo.manifest.places[id] == :spilled }
  }

  // Waiting is free.
  claim @score() == old @score()

  // Only finishing ends a crossing, and waiting doesn't begin one.
  claim @is_under_way() == (old @has_touched_a_potato and not @is_finished())

  proof manifest.walks_only_under_a_potato(@cargo.manifest)
  var noises = List<Noise>()
  @steps += 1
  if @herd.step(@cargo.manifest, is_tied: @is_tied()) { noises.push(:bump) }
  @rails = @herd.rails_since(@rails)
  around = Surroundings(@trail, @herd, @rails, wind: @wind())
  if @hand is some(hand) and hand.step(edit @cargo, around) { @hand = none }
  if edit @flick is some(flick) and flick.step(edit @cargo, @rails) { @flick = none }
  if @cargo.step(around) { noises.push(:landing) }
  is_delivered =
    @herd.march.has_arrived() and @cargo.manifest.is_all_loaded() and @cargo.is_at_rest()
  @steps_settled = if is_delivered { @steps_settled + 1 } else { 0 }
  @trace_arcs()
  noises
}

fn Crossing.trace_arcs(edit self) {
  for edit arc in @arcs {
    if arc.is_complete { continue }
    arc.is_complete = @cargo.manifest.places[arc.potato] != :midair
    if arc.is_complete or @steps % 4 == 0 { arc.points.push(@cargo.potatoes[arc.potato].position) }
  }
}

pub fn Crossing.is_finished(self) -> Bool {
  claim if result {
    @herd.march.distance == @herd.march.length
      and every place in @cargo.manifest.places { place is :on(_) }
  }

  @steps_settled >= steps_to_settle
}

// A crossing is under way from the first pickup or lob, until it's finished.
pub fn Crossing.is_under_way(self) -> Bool { @has_touched_a_potato and not @is_finished() }

// The count of moves as the claims have it, where a sum can't overflow.
pub spec fn Crossing.score(self) -> Int { @arcs.size + @pickups }

pub fn Crossing.moves(self) -> Int {
  claim result == @score()

  @arcs.size + @pickups
}

pub fn Crossing.plan(self, potato: PotatoId, aim: Vector) -> Lob? {
  lob.plan(@cargo, @herd.llamas, potato, aim)
}

// A player's move is about one potato. It leaves the others as they were, and the herd too.
spec fn differ_only_in(potato: PotatoId, a: Crossing, b: Crossing) -> Bool {
  identical(a.herd, b.herd)
    and a.cargo.manifest.limits == b.cargo.manifest.limits
    and every other in 0..potato_count {
      if other != potato {
        a.cargo.manifest.places[other] == b.cargo.manifest.places[other]
          and identical(a.cargo.potatoes[other], b.cargo.potatoes[other])
      }
    }
}

// Returns false if that potato can't be thrown now.
pub fn Crossing.throw(edit self, potato: PotatoId, aim: Vector) -> Bool {
  claim differ_only_in(potato, self, old self)
  claim if not result { identical(self, old self) }
  claim if result { @score() == old @score() + 1 and @is_under_way() }

  // Only a llama's load can be lobbed, so that's no way around reloading.
  claim if result {
    old @cargo.manifest.places[potato] is :on(_) and @cargo.manifest.places[potato] == :midair
  }

  // Any lob unties the herd, but it's never untied with a potato left behind.
  claim if result { not @is_tied() }
  claim if result and old @is_tied() {
    every place in old @cargo.manifest.places { place is :on(_) }
  }

  if @flick is not none or @steps < @next_lob_step or @is_finished() { return false }
  if @needs_packing() { return false }
  planned = @plan(potato, aim) else return false
  @has_touched_a_potato = true
  @steps_settled = 0
  @cargo.flick(potato)
  @flick = planned
  @next_lob_step = @steps + steps_between_lobs
  @arcs.push(Arc { potato, points: [@cargo.potatoes[potato].position] })
  true
}

// Packing is free until the first lob, or the herd's first step.
spec fn cost_of_pickup(crossing: Crossing) -> Int {
  if crossing.arcs.is_empty() and crossing.herd.march.distance == 0 { 0 } else { 1 }
}

// Returns false if that potato can't be picked up now.
pub fn Crossing.pick_up(edit self, potato: PotatoId, errand: Errand) -> Bool {
  claim differ_only_in(potato, self, old self)
  claim if not result { identical(self, old self) }
  claim if result {
    @hand?.potato == potato and @cargo.manifest.places[potato] == :handled
  }

  claim if result {
    @score() == old @score() + cost_of_pickup(old self) and @is_under_way()
  }

  // A potato that's already in the hand is never left hanging in the sky.
  claim if old @hand is not none { not result }

  // A potato that rolls off a llama's nose gets the herd walking just as a
  // lob does, so once the herd has left the start, no potato is moved for nothing.
  claim if @herd.march.distance > 0 and @score() == old @score() { identical(self, old self) }

  // It's free while the herd is tied, and never once there has been a lob.
  claim @is_tied() == old @is_tied()
  claim if old @is_tied() { @score() == 0 }
  claim if not @arcs.is_empty() and @score() == old @score() { identical(self, old self) }

  if @hand is not none or @flick?.potato == potato or @is_finished() { return false }
  if not @arcs.is_empty() or @herd.march.distance > 0 { @pickups += 1 }
  @has_touched_a_potato = true
  @steps_settled = 0
  @cargo.pick_up(potato)
  @hand = Hand { potato, errand }
  true
}

// Gives a hand that's following the pointer something else to do.
pub fn Crossing.guide_hand(edit self, errand: Errand) {
  claim identical(@herd, old @herd) and identical(@cargo, old @cargo)
  claim @hand?.potato == old @hand?.potato and @score() == old @score()
  claim @is_tied() == old @is_tied()

  if edit @hand is some(hand) and hand.errand is :hold_at(_) { hand.errand = errand }
}

pub fn Crossing.turn_hand(edit self, angle: F64) {
  claim identical(@cargo.manifest, old @cargo.manifest) and @score() == old @score()
  claim @is_tied() == old @is_tied()
  claim if old @hand is some(held) {
    differ_only_in(held.potato, self, old self)
  } else {
    identical(self, old self)
  }

  if @hand is some(hand) { @cargo.turn(hand.potato, angle) }
}

// The llama that has the most room, or of those, the one that's nearest to the potato.
pub fn Crossing.roomiest(self, potato: PotatoId) -> Int {
  x = @cargo.potatoes[potato].position.x
  numbers = List.filled_by(@herd.llamas.size, number => number)
  found = numbers.min_by(number => {
    distance = (@herd.llamas[number].feet.origin.x - x).abs()
    (-@cargo.manifest.room(number), distance.ordered_bits())
  })

  found else panic("every trail has llamas")
}

// Picks a potato up, to go to the roomiest llama. Returns false if it can't be picked up now.
pub fn Crossing.reload(edit self, potato: PotatoId) -> Bool {
  claim differ_only_in(potato, self, old self)
  claim if not result { identical(self, old self) }
  claim if result {
    @hand?.potato == potato and @cargo.manifest.places[potato] == :handled
  }

  claim if result { @score() == old @score() + cost_of_pickup(old self) }
  claim @is_tied() == old @is_tied()

  // Reloading a spill is refused only while the player is busy with another potato.
  claim if old @cargo.manifest.places[potato] == :spilled
      and old @hand is none
      and old @flick is none {
    result
  }

  @pick_up(potato, :pack_on(@roomiest(potato)))
}

// Undo reaches back no further than the latest lob, or the herd's latest step. Nor does it go back
// into a lob's flight or a walk, where a potato that has since landed would get to fly again.
pub fn Crossing.can_go_back_to(self, earlier: Crossing) -> Bool {
  // Nothing that happens while the herd is tied puts a pickup out of reach.
  claim if @is_under_way() and @is_tied() and earlier.is_tied() { result }

  not @is_finished()
    and earlier.arcs.size == @arcs.size
    and earlier.herd.march.distance == @herd.march.distance
    and earlier.arcs.all(arc => arc.is_complete)
    and (@is_tied() or not earlier.cargo.manifest.may_walk())
}

// `earlier` is this crossing just before a pickup. The llamas go back too, since a pile stays at
// rest only if its basket is where it was. The moves and the wind's clock don't.
pub fn Crossing.go_back_to(edit self, earlier: Crossing) {
  proved require @can_go_back_to(earlier)
  claim identical(@cargo, earlier.cargo) and identical(@herd, earlier.herd) and @hand is none
  claim identical(@rails, earlier.rails)

  // It costs no move, takes back none, and neither ties the herd nor moves it along the trail.
  claim @score() == old @score() and identical(@arcs, old @arcs) and @steps == old @steps
  claim @is_tied() == old @is_tied() and @herd.march.distance == old @herd.march.distance

  // It never leaves the herd free to walk, so it can't turn a spill into a flight.
  claim @is_tied() or not @cargo.manifest.may_walk()

  // It neither ends a crossing nor reopens one.
  claim @is_under_way() == old @is_under_way() and not @is_finished() and not old @is_finished()

  @steps_settled = 0
  @herd = earlier.herd
  @rails = earlier.rails
  @cargo = earlier.cargo
  @hand = none
}

// A copy to try a drop on, in which a falling potato has been moved across to `x`. The piles that
// are out of that llama's reach are lifted out, since they're most of the work of a step.
pub fn Crossing.rehearsal(self, llama: Int, potato: PotatoId, x: F64) -> Crossing {
  var load = @cargo
  middle = @herd.llamas[llama].feet.origin.x
  for id in 0..potato_count {
    is_far = (@cargo.potatoes[id].position.x - middle).abs() > 150.0
    if is_far and @cargo.manifest.places[id] != :on(llama) { load.pick_up(id) }
  }

  load.put(potato, xy(x, @cargo.potatoes[potato].position.y))
  Crossing { ..self, cargo: load, steps_settled: 0 }
}

// A crossing that's under way. Whatever follows from its trail is left out.
pub data SavedCrossing {
  herd: SavedHerd,
  cargo: SavedCargo,
  hand: Hand?,
  flick: Lob?,
  arcs: List<Arc>,
  pickups: Size,
  steps: Size,
  next_lob_step: Size,
}

pub SavedCrossing is Json { is_saved = true }

pub fn Crossing.save(self) -> SavedCrossing {
  SavedCrossing {
    herd: @herd.save(),
    cargo: @cargo.save(),
    hand: @hand,
    flick: @flick,
    arcs: @arcs,
    pickups: @pickups,
    steps: @steps,
    next_lob_step: @next_lob_step,
  }
}

// Goes on from the moment of the save, except that a potato that was being held is let go. Returns
// none if the save breaks the rules.
pub fn Crossing.resume(take trail: Trail, saved: SavedCrossing) -> Crossing? {
  // No save can change the trail's rules, or leave a potato hanging in the sky.
  claim if result is some(resumed) {
    resumed.is_under_way()
      and resumed.herd.is_on_the_way_along(old trail)
      and resumed.cargo.manifest.limits == (old trail).bearers.map(bearer => bearer.limit)
      and resumed.hand?.errand is not some(:hold_at(_))
  }

  is_tied = trail.way == :hand_packed and saved.arcs.is_empty()
  if is_tied and (saved.herd.distance > 0 or saved.pickups > 0) { return none }
  train = try Herd.resume(trail, saved.herd)
  rails = train.rails()
  around = Surroundings(trail, train, rails)
  in_fingers = [saved.hand?.potato, saved.flick?.potato].filter_map(potato => potato)
  limits = trail.bearers.map(bearer => bearer.limit)
  load = try Cargo.resume(limits, saved.cargo, in_fingers, around)
  if not saved.has_possible_moves(load.manifest.places, around) { return none }
  Crossing {
    trail,
    herd: train,
    cargo: load,
    hand: saved.hand.map(hand => hand.letting_go()),
    arcs: saved.arcs,
    pickups: saved.pickups,
    has_touched_a_potato: true,
    flick: saved.flick,
    rails,
    steps: saved.steps,
    next_lob_step: saved.next_lob_step,
  }
}

// A hand-packed crossing in which no potato has been picked up yet.
pub fn Crossing.is_unpacked(self) -> Bool { @is_tied() and not @has_touched_a_potato }

// A packing is a save from just before the herd was untied. Returns none if it can't be one.
pub fn Crossing.packed_as(take trail: Trail, packing: SavedCrossing) -> Crossing? {
  claim if result is some(packed) {
    packed.is_tied()
      and packed.is_under_way()
      and packed.score() == 0
      and packed.herd.march.distance == 0
      and packing.cargo.potatoes.size == potato_count
      and every id, each in packing.cargo.potatoes {
        each.place is :on(_)
          and packed.cargo.manifest.places[id] == each.place
          and identical(packed.cargo.potatoes[id].position, each.position)
      }
  }

  packed = try Crossing.resume(trail, packing)
  if packed.is_tied() and not packed.needs_packing() { packed } else { none }
}

// Returns false if it's too late for that, or the packing is damaged.
pub fn Crossing.pack_as(edit self, packing: SavedCrossing) -> Bool {
  claim if not result { identical(self, old self) }

  // It never ties a herd again, or undoes a pickup, or packs a ready-packed crossing.
  claim if result { old @is_tied() and not old @has_touched_a_potato }
  claim if result { @is_tied() and @is_under_way() and @score() == 0 }
  claim if result {
    every id, each in packing.cargo.potatoes {
      each.place is :on(_)
        and @cargo.manifest.places[id] == each.place
        and identical(@cargo.potatoes[id].position, each.position)
    }
  }

  if not @is_unpacked() { return false }
  self = Crossing.packed_as(copy @trail, packing) else return false
  true
}

// Leaving and coming back takes back no move, gains no ground, ducks no branch, reloads no spill
// and moves no potato. Nor does the wind blow on meanwhile.
pub proof fn comes_back_as_it_was(left: Crossing) {
  claim if Crossing.resume(left.trail, left.save()) is some(back) {
    back.score() == left.score()
      and back.herd.march.distance == left.herd.march.distance
      and back.herd.march.snags == left.herd.march.snags
      and back.is_tied() == left.is_tied()
      and back.steps == left.steps
      and identical(back.arcs, left.arcs)
      and back.hand?.potato == left.hand?.potato
      and every id in 0..potato_count {
        back.cargo.manifest.places[id] == left.cargo.manifest.places[id]
          and identical(back.cargo.potatoes[id].position, left.cargo.potatoes[id].position)
      }
  }
}

fn SavedCrossing.has_possible_moves(self, places: [Place], around: Surroundings) -> Bool {
  if @hand is some(hand) {
    if places[hand.potato] != :handled or not hand.errand.is_possible(around) { return false }
  }

  if @flick is some(flick) {
    is_possible = places[flick.potato] == :midair
      and @arcs.last()?.potato == flick.potato
      and around.has_room_at(flick.from)
      and flick.velocity.length() <= fastest_fall
    if not is_possible { return false }
  }

  max(@steps, @pickups) <= most_steps
    and @next_lob_step <= @steps + steps_between_lobs
    and @arcs.all(arc => arc.points.all(point => around.has_room_at(point, is_in_fingers: true)))
}
