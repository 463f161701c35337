// Things that the tests of several modules start from, or ask of a crossing.
import ./crossing { Crossing }
import ./hollows { Survey }
import ./manifest { PotatoId }
import ./passes { Pass, Route }
import ./potato { Potato }
import ./terrain { Terrain }
import ./trail { Bearer, Trail }
import ./vector { Vector, xy }

pub const meadow = Route { pass: :meadow }
pub const meadow_by_hand = Route { pass: :meadow, way: :hand_packed }

// The herd walks out from under this, so that the next llama catches it.
pub const straight_up = xy(0.0, -340.0)

// Agnes and Consuelo are the tall ones.
pub fn level_trail() -> Trail {
  Trail {
    length: 3000,
    bearers: [
      Bearer { character: :agnes, limit: 10 },
      Bearer { character: :basil, limit: 12 },
      Bearer { character: :consuelo, limit: 8 },
      Bearer { character: :derek, limit: 10 },
    ],
    terrain: Terrain { waypoints: [xy(0.0, 0.0)] },
  }
}

pub fn wait_seconds(edit crossing: Crossing, seconds: F64) {
  until = crossing.seconds() + seconds
  while crossing.seconds() < until { _ = crossing.step() }
}

pub fn loads(crossing: Crossing) -> List<Int> {
  List.filled_by(crossing.herd.llamas.size, llama => crossing.cargo.manifest.load(llama))
}

pub fn with_extra_on(llama: Int, trail: Trail = level_trail()) -> Crossing {
  var crossing = Crossing(trail)
  expect crossing.pick_up(40, :pack_on(llama))
  wait_seconds(edit crossing, 3.0)
  crossing
}

pub fn top_potato(crossing: Crossing, llama: Int) -> PotatoId {
  crossing.cargo.top_of_pile(llama) else panic("the basket is empty")
}

pub fn throw_from(edit crossing: Crossing, llama: Int, aim: Vector) -> Bool {
  crossing.throw(top_potato(crossing, llama), aim)
}

pub fn by_hand(pass: Pass) -> Trail { Route { pass, way: :hand_packed }.trail() }

// Has the hand put each llama's share in whatever hollows it finds, and leaves the last potato.
pub fn with_forty_packed(trail: Trail) -> Crossing {
  var crossing = Crossing(trail)
  while crossing.cargo.manifest.first_with_room() is some(llama) {
    expect crossing.pick_up(first_spill(crossing), :pack_on(llama))
    while crossing.cargo.manifest.places.has(:handled) { _ = crossing.step() }
  }

  wait_seconds(edit crossing, 1.0)
  crossing
}

pub fn first_spill(crossing: Crossing) -> PotatoId {
  crossing.cargo.manifest.places.find(:spilled) else panic("nothing has spilled")
}

// The ready-packed meadow, with Derek's potatoes 39, 35 and 31 dropped at these places along it.
// The spare is on the ground too, unless it's given to Agnes first.
pub fn with_dereks_spills(places: [F64], is_spare_aboard: Bool = false) -> Crossing {
  var crossing = Crossing(meadow.trail())
  if is_spare_aboard {
    expect crossing.reload(40)
    wait_seconds(edit crossing, 2.0)
  }

  for i, x in places {
    expect crossing.pick_up(39 - 4 * i, :drop_at(xy(x, 0.0)))
    wait_seconds(edit crossing, 2.0)
  }

  expect loads(crossing) == [if is_spare_aboard { 11 } else { 10 }, 10, 10, 7]
  crossing
}

// A twentieth of the shortest potato is 1.5.
pub fn has_shifted(crossing: Crossing, before: Crossing) -> Bool {
  any id, potato in crossing.cargo.potatoes {
    any i, lump in potato.lumps {
      lump.center.distance_to(before.cargo.potatoes[id].lumps[i].center) >= 1.5
    }
  }
}

pub fn length_of(potato: Potato) -> F64 {
  (first, last) = (potato.lumps[0], potato.lumps[2])
  first.center.distance_to(last.center) + first.radius + last.radius
}

pub fn survey_of(crossing: Crossing, llama: Int) -> Survey {
  Survey(crossing, llama, top_potato(crossing, 0)) else panic("the load should be at rest")
}

pub fn marks_of(crossing: Crossing, llama: Int) -> List<Bool> {
  var survey = survey_of(crossing, llama)
  loop {
    if survey.hollows() is some(found) { return found.stays }
    survey.step()
  }
}
