// The mistakes that a careless player makes, for the tests.
import random { Rng }
import ./crossing { Crossing }
import ./drover
import ./inspector { Inspector }
import ./passes { Pass, Route }
import ./trail { Way }
import ./vector { xy }

pub type Blunder =
  | wild_lob(llama: u8, across: i8, up: u8)
  | drop(potato: u8, across: i8)
  | pile_on(potato: u8, llama: u8)

pub fn commit(edit crossing: Crossing, blunder: Blunder) {
  herd_size = crossing.herd.llamas.size
  match blunder {
    :wild_lob(llama, across, up) => {
      thrower = crossing.cargo.manifest.first_seated() else (Int(llama) % herd_size)
      potato = crossing.cargo.top_of_pile(thrower) else return
      _ = crossing.throw(potato, xy(F64(across) * 5.0, F64(up) * -2.0))
    }
    :drop(potato, across) => _ = crossing.pick_up(
      potato % 41,
      :drop_at(xy(crossing.herd.leader_x() + F64(across) * 8.0, -500.0)),
    )
    :pile_on(potato, llama) => _ = crossing.pick_up(potato % 41, :pack_on(Int(llama) % herd_size))
  }
}

pub fn any_blunder(edit rng: Rng) -> Blunder {
  (which, how, across) = (u8(rng.below(256)), u8(rng.below(256)), i8(rng.below(256) - 128))
  match rng.below(3) {
    0 => :wild_lob(which, across, how)
    1 => :drop(which, across)
    else => :pile_on(which, how)
  }
}

// Blunders come in bursts all the way along, so that some are made on each slope and bridge.
pub fn expect_to_muddle_across(pass: Pass, seed: Int, way: Way = :ready_packed) {
  var crossing = Crossing(Route { pass, way }.trail())
  var rng = random.new(seed * Pass.all.size + Int(pass))
  height = 280.0 + 120.0 * rng.float()
  for _ in 0..100 {
    var watcher = Inspector()
    for _ in 0..3 {
      commit(edit crossing, any_blunder(edit rng))
      watcher.watch(edit crossing, rng.float())
    }

    if crossing.herd.march.has_arrived() { break }
    drover.play(edit crossing, height, turns: 8)
  }

  drover.play(edit crossing, height)
  expect crossing.is_finished()
}
