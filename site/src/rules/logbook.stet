// The best crossing of each trail so far.
import json { Json }
import ./passes { Pass }

// The fewest moves that each trail has taken, by the trail's name.
pub data Logbook { fewest_moves: Map<Text, Int> = Map() }
pub Logbook is Json

pub fn Logbook.best(self, pass: Pass) -> Int? { @fewest_moves.get(pass.name) }

pub fn Logbook.enter(edit self, pass: Pass, moves: Int) {
  claim @best(pass) == min(moves, old @best(pass) else moves)
  claim every other: Pass { other == pass or @best(other) == old @best(other) }

  // No record is ever lost or made worse.
  claim every name, earlier in old @fewest_moves {
    @fewest_moves.get(name) is some(now) and now <= earlier
  }

  @fewest_moves[pass.name] = min(moves, @best(pass) else moves)
}

pub fn Logbook.first_uncrossed(self) -> Pass {
  Pass.all.first_where(pass => @best(pass) is none) else :meadow
}

pub fn rosettes(moves: Int, par: Int) -> Int {
  if moves <= par { 3 } else if moves <= par + par / 2 { 2 } else { 1 }
}

test rosettes {
  8, 8  => 3
  9, 8  => 2
  12, 8 => 2
  13, 8 => 1
}
