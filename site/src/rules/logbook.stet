// The best crossing of each trail so far, each way.
import json { Json }
import ./passes { Pass, Route }

// The fewest moves that each route has taken, by the route's name.
pub data Logbook { fewest_moves: Map<Text, Int> = Map() }
pub Logbook is Json

pub fn Logbook.best(self, route: Route) -> Int? { @fewest_moves.get(route.name()) }

pub fn Logbook.enter(edit self, route: Route, moves: Int) {
  claim @best(route) == min(moves, old @best(route) else moves)
  claim every other: Route { other == route or @best(other) == old @best(other) }

  // No record is ever lost or made worse.
  claim every name, earlier in old @fewest_moves {
    @fewest_moves.get(name) is some(now) and now <= earlier
  }

  @fewest_moves[route.name()] = min(moves, @best(route) else moves)
}

pub fn Logbook.first_uncrossed(self) -> Pass {
  Pass.all.first_where(pass => @best(Route { pass }) is none) else :meadow
}

pub fn rosettes(moves: Int, par: Int) -> Int {
  if moves <= par { 3 } else if moves <= par + par / 2 { 2 } else { 1 }
}

test rosettes {
  8, 8  => 3
  9, 8  => 2
  12, 8 => 2
  13, 8 => 1
}
