// One attempt at one trail: how time passes in it, and the moves that a player can make.
import json { Json }
import ./cargo { Cargo, SavedCargo }
import ./contacts { Rail }
import ./first_load
import ./hand { Errand, Hand }
import ./herd { Herd, SavedHerd }
import ./lob { Lob }
import ./manifest { Place, PotatoId, potato_count }
import ./surroundings { Surroundings }
import ./trail { Trail }
import ./tumble { fastest_fall, most_steps, step_seconds }
import ./vector { Vector, xy }

// These need the private fields, so they're parts of this module.
part crossing/packings, crossing/rehearsal, crossing/saving

// A double click would otherwise send two potatoes along the same arc.
const steps_between_lobs = 60

// The load has to stay put for this long at the end of the trail.
const steps_to_settle = 75

pub type Noise = landing | bump

// The path that one lob took, up to its first landing.
pub data Arc { potato: PotatoId, points: List<Vector>, is_complete: Bool = false }

pub type Crossing {
  pub readonly trail: Trail,
  pub readonly herd: Herd,
  pub readonly cargo: Cargo,
  pub readonly hand: Hand? = none,
  pub readonly arcs: List<Arc> = [],

  // How many potatoes have been moved by hand since the first lob, or the herd's first step.
  pub readonly pickups: Int = 0,
  has_touched_a_potato: Bool = false,
  flick: Lob? = none,
  rails: List<Rail>,
  steps: Int = 0,
  next_lob_step: Int = 0,
  steps_settled: Int = 0,
}
  claim if @steps_settled > 0 {
    @herd.march.has_arrived() and @cargo.manifest.is_all_loaded()
  }
  // A tied herd has never moved, and its packing has cost nothing.
  claim if @trail.way == :hand_packed and @arcs.is_empty() {
    @herd.march.distance == 0 and @pickups == 0
  }

pub fn Crossing.new(take trail: Trail) -> Crossing {
  claim result.score() == 0 and result.herd.is_at_start_of(old trail)
  claim not result.is_under_way()
  claim result.is_tied() == (old trail.way == :hand_packed)

  train = Herd(trail)
  rails = train.rails()
  load = first_load.of(trail, Surroundings(trail, train, rails))
  Crossing { trail, herd: train, cargo: load, rails }
}

pub fn Crossing.seconds(self) -> F64 { F64(@steps) * step_seconds }

pub fn Crossing.wind(self) -> F64 { @trail.wind.at(@seconds()) }

// A hand-packed herd is tied to its post until the first lob.
fn is_tied_after(arcs: [Arc], trail: Trail) -> Bool {
  trail.way == :hand_packed and arcs.is_empty()
}

pub fn Crossing.is_tied(self) -> Bool { is_tied_after(@arcs, @trail) }

// The first lob is refused until all 41 are aboard.
pub fn Crossing.needs_packing(self) -> Bool { @is_tied() and not @cargo.manifest.is_all_loaded() }

pub fn Crossing.step(edit self) -> List<Noise> {
  spec start = old @herd.march.distance
  spec is_way_clear = start < old @herd.march.length and old @herd.march.holdup() is none
  spec places = old @cargo.manifest.places
  spec limits = old @cargo.manifest.limits

  // The herd moves only under a flying potato, and never away from one that needs reloading.
  claim if @herd.march.distance != start {
    places.has(:midair) and not places.has(:spilled) and not places.has(:handled)
  }

  // No llama is ever made to take a step with more than it agreed to carry.
  claim if @herd.march.distance != start {
    every llama in 0..limits.size { places.count(place => place == :on(llama)) <= limits[llama] }
  }

  // Neither the limits nor the trail's end can shift on the way.
  claim @cargo.manifest.limits == limits and @herd.march.length == old @herd.march.length

  // It never goes backward, and it goes forward whenever it may.
  claim @herd.march.distance >= start
  claim if old @cargo.manifest.may_walk() and is_way_clear and not old @is_tied() {
    @herd.march.distance > start
  }

  // A tied herd never moves, and waiting neither ties nor unties one.
  claim if old @is_tied() { @herd.march.distance == start }
  claim @is_tied() == old @is_tied()

  claim herd.ducks_only_by_sitting(old @herd, @herd, old @cargo.manifest)
  claim @herd.has_ducked_wherever_down()

  // Neither a bounce nor a drop from the hand counts as being in midair.
  claim every id in 0..potato_count {
    if places[id] is :spilled | :handled { @cargo.manifest.places[id] != :midair }
  }

  // A potato that only tumbles within its own basket gives the herd nothing to walk under.
  claim every id in 0..potato_count {
    cargo.falls_only_from_outside(
      places[id],
      @cargo.manifest.places[id],
      @cargo.potatoes[id].position,
      @herd.llamas,
    )
  }

  // No spill gets back aboard by itself.
  claim every id in 0..potato_count {
    if places[id] == :spilled { @cargo.manifest.places[id] == :spilled }
  }

  // Waiting is free.
  claim @score() == old @score()

  // Only finishing ends a crossing, and waiting doesn't begin one.
  claim @is_under_way() == (old @has_touched_a_potato and not @is_finished())

  proof manifest.walks_only_under_a_potato(@cargo.manifest)
  var noises = List<Noise>()
  @steps += 1
  if @herd.step(@cargo.manifest, is_tied: @is_tied()) { noises.push(:bump) }
  @rails = @herd.rails_since(@rails)
  around = Surroundings(@trail, @herd, @rails, wind: @wind())
  if @hand is some(hand) and hand.step(edit @cargo, around) { @hand = none }
  if edit @flick is some(flick) and flick.step(edit @cargo, @rails) { @flick = none }
  if @cargo.step(around) { noises.push(:landing) }
  is_delivered =
    @herd.march.has_arrived() and @cargo.manifest.is_all_loaded() and @cargo.is_at_rest()
  @steps_settled = if is_delivered { @steps_settled + 1 } else { 0 }
  @trace_arcs()
  noises
}

fn Crossing.trace_arcs(edit self) {
  for edit arc in @arcs {
    if arc.is_complete { continue }
    arc.is_complete = @cargo.manifest.places[arc.potato] != :midair
    if arc.is_complete or @steps % 4 == 0 { arc.points.push(@cargo.potatoes[arc.potato].position) }
  }
}

pub fn Crossing.is_finished(self) -> Bool {
  claim if result {
    @herd.march.distance == @herd.march.length
      and every place in @cargo.manifest.places { place is :on(_) }
  }

  @steps_settled >= steps_to_settle
}

// A crossing is under way from the first pickup or lob, until it's finished.
pub fn Crossing.is_under_way(self) -> Bool { @has_touched_a_potato and not @is_finished() }

// The count of moves as the claims have it, where a sum can't overflow.
pub spec fn Crossing.score(self) -> Int { @arcs.size + @pickups }

pub fn Crossing.moves(self) -> Int {
  claim result == @score()

  @arcs.size + @pickups
}

pub fn Crossing.plan(self, potato: PotatoId, aim: Vector) -> Lob? {
  lob.plan(@cargo, @herd.llamas, potato, aim)
}

// A player's move is about one potato. It leaves the others as they were, and the herd too.
spec fn differ_only_in(potato: PotatoId, a: Crossing, b: Crossing) -> Bool {
  identical(a.herd, b.herd)
    and a.cargo.manifest.limits == b.cargo.manifest.limits
    and every other in 0..potato_count {
      if other != potato {
        a.cargo.manifest.places[other] == b.cargo.manifest.places[other]
          and identical(a.cargo.potatoes[other], b.cargo.potatoes[other])
      }
    }
}

// Returns false if that potato can't be thrown now.
pub fn Crossing.throw(edit self, potato: PotatoId, aim: Vector) -> Bool {
  claim differ_only_in(potato, self, old self)
  claim if not result { identical(self, old self) }
  claim if result { @score() == old @score() + 1 and @is_under_way() }

  // Only a llama's load can be lobbed, so that's no way around reloading.
  claim if result {
    old @cargo.manifest.places[potato] is :on(_) and @cargo.manifest.places[potato] == :midair
  }

  // Any lob unties the herd, but it's never untied with a potato left behind.
  claim if result { not @is_tied() }
  claim if result and old @is_tied() {
    every place in old @cargo.manifest.places { place is :on(_) }
  }

  if @flick is not none or @steps < @next_lob_step or @is_finished() { return false }
  if @needs_packing() { return false }
  planned = @plan(potato, aim) else return false
  @has_touched_a_potato = true
  @steps_settled = 0
  @cargo.flick(potato)
  @flick = planned
  @next_lob_step = @steps + steps_between_lobs
  @arcs.push(Arc { potato, points: [@cargo.potatoes[potato].position] })
  true
}

// Packing is free until the first lob, or the herd's first step. A potato that rolls off a nose
// gets the herd walking just as a lob does, and that mustn't be a way to cross for nothing.
spec fn cost_of_pickup(crossing: Crossing) -> Int {
  if crossing.arcs.is_empty() and crossing.herd.march.distance == 0 { 0 } else { 1 }
}

// Returns false if that potato can't be picked up now.
pub fn Crossing.pick_up(edit self, potato: PotatoId, errand: Errand) -> Bool {
  claim differ_only_in(potato, self, old self)
  claim if not result { identical(self, old self) }
  claim if result {
    @hand?.potato == potato and @cargo.manifest.places[potato] == :handled
  }

  claim if result {
    @score() == old @score() + cost_of_pickup(old self) and @is_under_way()
  }

  // A potato that's already in the hand is never left hanging in the sky.
  claim if old @hand is not none { not result }

  // It's no lob, so a tied herd stays tied, and has nothing to pay.
  claim identical(@arcs, old @arcs) and @is_tied() == old @is_tied()
  claim if old @is_tied() { @score() == 0 }

  if @hand is not none or @flick?.potato == potato or @is_finished() { return false }
  if not @arcs.is_empty() or @herd.march.distance > 0 { @pickups += 1 }
  @has_touched_a_potato = true
  @steps_settled = 0
  @cargo.pick_up(potato)
  @hand = Hand { potato, errand }
  true
}

// Gives a hand that's following the pointer something else to do.
pub fn Crossing.guide_hand(edit self, errand: Errand) {
  claim identical(@herd, old @herd) and identical(@cargo, old @cargo)
  claim @hand?.potato == old @hand?.potato and @score() == old @score()
  claim @is_tied() == old @is_tied()

  if edit @hand is some(hand) and hand.errand is :hold_at(_) { hand.errand = errand }
}

pub fn Crossing.turn_hand(edit self, angle: F64) {
  claim identical(@cargo.manifest, old @cargo.manifest) and @score() == old @score()
  claim @is_tied() == old @is_tied()
  claim if old @hand is some(held) {
    differ_only_in(held.potato, self, old self)
  } else {
    identical(self, old self)
  }

  if @hand is some(hand) { @cargo.turn(hand.potato, angle) }
}

// The llama that has the most room, or of those, the one that's nearest to the potato.
pub fn Crossing.roomiest(self, potato: PotatoId) -> Int {
  x = @cargo.potatoes[potato].position.x
  numbers = List.filled_by(@herd.llamas.size, number => number)
  found = numbers.min_by(number => {
    distance = (@herd.llamas[number].feet.origin.x - x).abs()
    (-@cargo.manifest.room(number), distance.ordered_bits())
  })

  found else panic("every trail has llamas")
}

// Picks a potato up, to go to the roomiest llama. Returns false if it can't be picked up now.
pub fn Crossing.reload(edit self, potato: PotatoId) -> Bool {
  claim differ_only_in(potato, self, old self)
  claim if not result { identical(self, old self) }
  claim if result {
    @hand?.potato == potato and @cargo.manifest.places[potato] == :handled
  }

  claim if result { @score() == old @score() + cost_of_pickup(old self) }
  claim @is_tied() == old @is_tied()

  // Reloading a spill is refused only while the player is busy with another potato.
  claim if old @cargo.manifest.places[potato] == :spilled
      and old @hand is none
      and old @flick is none {
    result
  }

  @pick_up(potato, :pack_on(@roomiest(potato)))
}

// Undo reaches back no further than the latest lob, or the herd's latest step. Nor does it go back
// into a lob's flight or a walk, where a potato that has since landed would get to fly again.
pub fn Crossing.can_go_back_to(self, earlier: Crossing) -> Bool {
  // Nothing that happens while the herd is tied puts a pickup out of reach.
  claim if @is_under_way() and @is_tied() and earlier.is_tied() { result }

  not @is_finished()
    and earlier.arcs.size == @arcs.size
    and earlier.herd.march.distance == @herd.march.distance
    and earlier.arcs.all(arc => arc.is_complete)
    and (@is_tied() or not earlier.cargo.manifest.may_walk())
}

// `earlier` is this crossing just before a pickup. The llamas go back too, since a pile stays at
// rest only if its basket is where it was. The moves and the wind's clock don't.
pub fn Crossing.go_back_to(edit self, earlier: Crossing) {
  proved require @can_go_back_to(earlier)
  claim identical(@cargo, earlier.cargo) and identical(@herd, earlier.herd) and @hand is none
  claim identical(@rails, earlier.rails)

  // It costs no move, takes back none, and neither ties the herd nor moves it along the trail.
  claim @score() == old @score() and identical(@arcs, old @arcs) and @steps == old @steps
  claim @is_tied() == old @is_tied() and @herd.march.distance == old @herd.march.distance

  // It never leaves the herd free to walk, so it can't turn a spill into a flight.
  claim @is_tied() or not @cargo.manifest.may_walk()

  // It neither ends a crossing nor reopens one.
  claim @is_under_way() == old @is_under_way() and not @is_finished() and not old @is_finished()

  @steps_settled = 0
  @herd = earlier.herd
  @rails = earlier.rails
  @cargo = earlier.cargo
  @hand = none
}
