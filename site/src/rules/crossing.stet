// One attempt at one trail.
import ./cargo { Cargo, Hems, Surroundings }
import ./contacts { Rail }
import ./hand { Errand, Hand }
import ./herd { Herd }
import ./manifest { PotatoId, herd_limit }
import ./trail { Trail }
import ./tumble { step_seconds }
import ./vector { xy }

pub type Noise = landing | bump

pub type Crossing {
  pub readonly trail: Trail,
  pub readonly herd: Herd,
  pub readonly cargo: Cargo,
  pub readonly hand: Hand? = none,
  rails: List<Rail>,
  steps: Int = 0,
}

// Forty potatoes come ready packed, and the other one lies on the path ahead.
pub fn Crossing.new(take trail: Trail) -> Crossing {
  train = Herd(trail)
  rails = train.rails()
  around = Surroundings { rails, terrain: trail.terrain, wind: 0.0, hems: hems_of(trail) }
  var packed = Cargo(trail.bearers.map(bearer => bearer.limit))
  pack(edit packed, train, around)
  packed.put(herd_limit, packed.lower(herd_limit, xy(190.0, 1000.0), around))
  for _ in 0..90 { _ = packed.step(around) }

  Crossing { trail, herd: train, cargo: packed, rails }
}

// Gives each llama with room one potato at a time, and lets them settle in between.
fn pack(edit packed: Cargo, train: Herd, around: Surroundings) {
  var next = 0
  for round in 0..(packed.manifest.limits.max() else 0) {
    for number, llama in train.llamas {
      if round >= packed.manifest.limits[number] { continue }
      packed.put(next, packed.hollow(next, llama, around))
      next += 1
    }

    for _ in 0..20 { _ = packed.step(around) }
  }
}

pub fn hems_of(trail: Trail) -> Hems {
  Hems { left: F64(-trail.bearers.size * herd.spacing - 60), right: F64(trail.length + 420) }
}

pub fn Crossing.seconds(self) -> F64 { F64(@steps) * step_seconds }

pub fn Crossing.wind(self) -> F64 { @trail.wind.at(@seconds()) }

pub fn Crossing.step(edit self) -> List<Noise> {
  var noises = List<Noise>()
  @steps += 1
  if @herd.step(@cargo.manifest) { noises.push(:bump) }
  @rails = @herd.rails_since(@rails)
  around = Surroundings {
    rails: @rails,
    terrain: @herd.terrain,
    wind: @wind(),
    hems: hems_of(@trail),
  }

  if @hand is some(hand) and hand.step(edit @cargo, @herd.llamas, around) { @hand = none }
  if @cargo.step(around) { noises.push(:landing) }
  noises
}

// Does nothing if the hand is full.
pub fn Crossing.pick_up(edit self, potato: PotatoId, errand: Errand) {
  if @hand is not none { return }
  @cargo.pick_up(potato)
  @hand = Hand { potato, errand }
}

// Gives a hand that's following the pointer something else to do.
pub fn Crossing.guide_hand(edit self, errand: Errand) {
  if edit @hand is some(hand) and hand.errand is :hold_at(_) { hand.errand = errand }
}

pub fn Crossing.turn_hand(edit self, angle: F64) {
  if @hand is some(hand) { @cargo.turn(hand.potato, angle) }
}

// Sends a potato to the llama that has the most room, or the nearest of those.
pub fn Crossing.reload(edit self, potato: PotatoId) {
  x = @cargo.potatoes[potato].position.x
  numbers = List.filled_by(@herd.llamas.size, number => number)
  roomiest = numbers.min_by(
    number => (
      -@cargo.manifest.room(number),
      (@herd.llamas[number].feet.origin.x - x).abs().ordered_bits(),
    )
  )
  if roomiest is some(number) { @pick_up(potato, :pack_on(number)) }
}
