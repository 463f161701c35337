// Packs baskets for the tests, well or badly. It makes only the moves that a person can.
import math { pi }
import random { Rng }
import ./crossing { Crossing }
import ./manifest { PotatoId }
import ./passes { Pass }
import ./samples { by_hand, first_spill, throw_from, wait_seconds }
import ./surroundings { Surroundings }
import ./vector { xy }

// A cup is built up at the stakes, and a mound in the middle.
pub table Shape | liking_for_edges: F64 {
  cup           | 0.3
  mound         | -0.8
}

// `across` is measured from the middle of a basket.
pub data Lie { across: F64, angle: F64 }

// Turns a potato, lowers it as far as it will go, and lets the pile settle.
pub fn set_down(edit crossing: Crossing, potato: PotatoId, llama: Int, lie: Lie) {
  expect crossing.pick_up(
    potato,
    :drop_at(crossing.herd.llamas[llama].basket().point(lie.across, 0.0)),
  )
  crossing.turn_hand(lie.angle - crossing.cargo.potatoes[potato].angle)
  while crossing.cargo.manifest.places[potato] == :handled { _ = crossing.step() }

  wait_seconds(edit crossing, 0.3)
  while not crossing.cargo.is_at_rest() { _ = crossing.step() }
}

// Tries a potato in many ways, by eye, and keeps the one that lies lowest and suits the shape.
pub fn best_lie(
  crossing: Crossing,
  potato: PotatoId,
  llama: Int,
  shape: Shape,
  edit rng: Rng,
) -> Lie {
  herd = crossing.herd
  rails = herd.llamas[llama].rails(llama)
  around = Surroundings(crossing.trail, herd, rails)
  var trial = copy crossing.cargo
  var best = Lie { across: 0.0, angle: 0.0 }
  var best_score = -F64.infinity()
  trial.pick_up(potato)
  for _ in 0..60 {
    lie = Lie { across: 88.0 * rng.float() - 44.0, angle: pi * rng.float() }
    trial.turn(potato, lie.angle - trial.potatoes[potato].angle)
    rest = trial.lower(potato, herd.llamas[llama].basket().point(lie.across, 0.0), around)
    bottom = trial.potatoes[potato].lumps.map(lump => lump.center.y + lump.radius).max() else 0.0
    score = rest.y
      + bottom
      - trial.potatoes[potato].position.y
      + shape.liking_for_edges * lie.across.abs()
    if score > best_score { (best, best_score) = (lie, score) }
  }

  best
}

// The seed picks one of the many small ways in which two piles of one shape differ.
pub fn fill(edit crossing: Crossing, llama: Int, shape: Shape, seed: Int) {
  var rng = random.new(seed)
  for _ in 0..40 {
    if crossing.cargo.manifest.room(llama) <= 0 { return }
    potato = first_spill(crossing)
    lie = best_lie(crossing, potato, llama, shape, edit rng)
    set_down(edit crossing, potato, llama, lie)
  }
}

// A careful player packs a basket again until it catches well. These seeds, one for each llama,
// gave the cups that did best under 32 trial catches.
table good_seeds(pass: Pass) -> List<Int> {
  :meadow or :low_wood => [6, 60, 12, 10]
  :windy_gap           => [15, 15, 4, 16]
  :gorge               => [2, 3, 3, 3]
  :salt_flats          => [232, 51]
  :summit              => [162, 4, 108]
  :market_road         => [6, 7, 2, 3, 9]
}

// Every llama has a good cup, unless the second is given some other pile. The extra potato is still
// on the ground.
pub fn carefully_packed(pass: Pass, second: (Shape, Int)? = none) -> Crossing {
  var crossing = Crossing(by_hand(pass))
  for llama, good_seed in good_seeds(pass) {
    (shape, seed) = if llama == 1 and second is some(pile) { pile } else { (Shape.cup, good_seed) }
    fill(edit crossing, llama, shape, seed)
    wait_seconds(edit crossing, 1.0)
  }

  crossing
}

// The same, with the extra potato on the leader, and everything at rest.
pub fn ready_to_lob(pass: Pass, second: (Shape, Int)? = none) -> Crossing {
  var crossing = carefully_packed(pass, second: second)
  set_down(edit crossing, first_spill(crossing), 0, Lie { across: 0.0, angle: 0.0 })
  wait_seconds(edit crossing, 6.0)
  crossing
}

// A pile for the second llama that catches well, or badly, in the meadow and on the summit.
pub table showpiece(pass: Pass, shape: Shape) -> (Shape, Int) {
  :meadow | :cup   => (:cup, 13)
  :meadow | :mound => (:mound, 0)
  _       | :cup   => (:cup, 1)
  _       | :mound => (:mound, 22)
}

// The first lob has bounced off Basil's mound, which is where Reload will put it again.
pub fn with_a_shedding_pile() -> Crossing {
  var crossing = ready_to_lob(:meadow, second: (:mound, 20))
  expect throw_from(edit crossing, 0, xy(-40.0, -400.0))
  wait_seconds(edit crossing, 10.0)
  crossing
}
