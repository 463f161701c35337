// Things that the tests of several modules start from.
import ./crossing { Crossing }
import ./manifest { PotatoId }
import ./passes { Pass, Route }
import ./terrain { Terrain }
import ./trail { Bearer, Trail }
import ./vector { Vector, xy }

// Agnes and Consuelo are the tall ones.
pub fn level_trail() -> Trail {
  Trail {
    length: 3000,
    bearers: [
      Bearer { character: :agnes, limit: 10 },
      Bearer { character: :basil, limit: 12 },
      Bearer { character: :consuelo, limit: 8 },
      Bearer { character: :derek, limit: 10 },
    ],
    terrain: Terrain { waypoints: [xy(0.0, 0.0)] },
  }
}

pub fn wait_seconds(edit crossing: Crossing, seconds: F64) {
  until = crossing.seconds() + seconds
  while crossing.seconds() < until { _ = crossing.step() }
}

pub fn loads(crossing: Crossing) -> List<Int> {
  List.filled_by(crossing.herd.llamas.size, llama => crossing.cargo.manifest.load(llama))
}

pub fn with_extra_on(llama: Int, trail: Trail = level_trail()) -> Crossing {
  var crossing = Crossing(trail)
  expect crossing.pick_up(40, :pack_on(llama))
  wait_seconds(edit crossing, 3.0)
  crossing
}

pub fn top_potato(crossing: Crossing, llama: Int) -> PotatoId {
  crossing.cargo.top_of_pile(llama) else panic("the basket is empty")
}

pub fn throw_from(edit crossing: Crossing, llama: Int, aim: Vector) -> Bool {
  crossing.throw(top_potato(crossing, llama), aim)
}

pub fn by_hand(pass: Pass) -> Trail { Route { pass, way: :hand_packed }.trail() }

// Has the hand put each llama's share in whatever hollows it finds, and leaves the last potato.
pub fn with_forty_packed(trail: Trail) -> Crossing {
  var crossing = Crossing(trail)
  while crossing.cargo.manifest.first_with_room() is some(llama) {
    expect crossing.pick_up(first_spill(crossing), :pack_on(llama))
    while crossing.cargo.manifest.places.has(:handled) { _ = crossing.step() }
  }

  wait_seconds(edit crossing, 1.0)
  crossing
}

pub fn first_spill(crossing: Crossing) -> PotatoId {
  crossing.cargo.manifest.places.find(:spilled) else panic("nothing has spilled")
}
