// The seven trails between the farm and the market.
import ./llama { Character }
import ./terrain { Bridge, Terrain }
import ./trail { Bearer, Trail, Way, Wind }
import ./vector { xy }

// A lob's path is chalked out beforehand for its first `chalk_seconds`, so on the later trails a
// high one comes down blind. A par is a good number of moves.
pub table Pass | title: Str            | chalk_seconds: F64 | par: Int | hand_packed_par: Int {
  meadow       | "The Home Meadow"     | 4.0                | 8        | 9
  windy_gap    | "The Windy Gap"       | 4.0                | 11       | 12
  low_wood     | "The Low Wood"        | 4.0                | 12       | 14
  gorge        | "The Gorge"           | 2.1                | 15       | 16
  salt_flats   | "The Salt Flats"      | 2.0                | 13       | 15
  summit       | "The Summit by Night" | 1.9                | 19       | 22
  market_road  | "The Market Road"     | 1.8                | 23       | 25
}

pub fn Pass.next(self) -> Pass? { Pass.all.get(Int(self) + 1) }

// A trail, taken one of the two ways.
pub data Route { pass: Pass, way: Way = :ready_packed }

pub fn Route.trail(self) -> Trail { Trail { ..@pass.trail(), way: @way } }

pub fn Route.par(self) -> Int {
  match @way {
    :ready_packed => @pass.par
    :hand_packed => @pass.hand_packed_par
  }
}

// What its crossing and its record are stored under. Those from before there were two ways are
// under the trail's name alone.
pub fn Route.name(self) -> Text {
  match @way {
    :ready_packed => @pass.name
    :hand_packed => "{@pass.name}/hand_packed"
  }
}

pub fn Route.from_name(name: Str) -> Route? {
  pass = try Pass.from_name(name.cut('/').0)
  Way.all.map(way => Route { pass, way }).first_where(route => route.name() == name)
}

pub fn Pass.trail(self) -> Trail {
  match self {
    :meadow => Trail {
      length: 1300,
      bearers: team([(:agnes, 10), (:basil, 10), (:consuelo, 10), (:derek, 10)]),
      terrain: land([(300, 0), (800, -36), (1300, -10)]),
    }
    :windy_gap => Trail {
      length: 1900,
      bearers: team([(:basil, 9), (:agnes, 12), (:eulalia, 8), (:consuelo, 11)]),
      terrain: land([(260, 0), (1000, -90), (1250, -80), (1900, -150)]),
      wind: Wind { steady: -65.0, gusts: 30.0 },
    }
    :low_wood => Trail {
      length: 2200,
      bearers: team([(:agnes, 10), (:derek, 10), (:fausto, 10), (:eulalia, 10)]),
      terrain: land([(700, 0), (1200, 40), (1700, 40), (2300, 0)]),
      branches: [420, 1400],
    }
    :gorge => Trail {
      length: 2050,
      bearers: team([(:consuelo, 11), (:basil, 10), (:fausto, 10), (:derek, 9)]),
      terrain: land([(1300, 0), (2000, -50)], bridges: [(320, 1180)]),
    }
    :salt_flats => Trail {
      length: 1900,
      bearers: team([(:fausto, 20), (:agnes, 20)]),
      terrain: land([(300, 0), (700, -24), (1100, 8), (1500, -22), (1900, 0)]),
      wind: Wind { steady: 25.0, gusts: 55.0 },
    }
    :summit => Trail {
      length: 2500,
      bearers: team([(:eulalia, 13), (:consuelo, 14), (:basil, 13)]),
      terrain: land([(260, 0), (800, -90), (1000, -85), (1550, -190), (1750, -190), (2500, -60)]),
      wind: Wind { steady: -20.0, gusts: 85.0 },
    }
    :market_road => Trail {
      length: 3300,
      bearers: team([(:agnes, 9), (:basil, 8), (:consuelo, 9), (:fausto, 9), (:derek, 5)]),
      terrain: land([(600, 0), (1150, 60), (2200, 60), (3100, 170)], bridges: [(1250, 2110)]),
      branches: [400],
      wind: Wind { steady: 35.0, gusts: 40.0 },
    }
  }
}

fn team(members: [(Character, Int)]) -> List<Bearer> {
  members.map(((character, limit)) => Bearer { character, limit })
}

fn land(waypoints: [(Int, Int)], bridges: [(Int, Int)] = []) -> Terrain {
  Terrain {
    waypoints: waypoints.map(((x, y)) => xy(F64(x), F64(y))),
    bridges: bridges.map(((from, to)) => Bridge { from: F64(from), to: F64(to) }),
  }
}
