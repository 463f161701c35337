// A player for the tests. It makes only the moves that a person can.
import ./crossing { Crossing }
import ./forecast { Forecast }
import ./inspector { Inspector }
import ./manifest { PotatoId }
import ./vector { Vector, xy }

// Plays until the trail is finished, or it has had that many turns. An inspector watches it all.
pub fn play(edit crossing: Crossing, height: F64, turns: Int = 300) {
  var watcher = Inspector()
  for _ in 0..turns {
    while crossing.hand is not none or crossing.cargo.manifest.places.has(:midair) {
      watcher.watch(edit crossing, 0.1)
    }

    watcher.watch(edit crossing, 1.2)
    if crossing.is_finished() { return }
    take_turn(edit crossing, height)
  }
}

fn take_turn(edit crossing: Crossing, height: F64) {
  if crossing.cargo.manifest.places.find(:spilled) is some(potato) {
    _ = crossing.reload(potato)
  } else if not crossing.herd.march.has_arrived() {
    seated = crossing.cargo.manifest.first_seated() else return
    potato = potato_to_spare(crossing, seated) else return

    // While one llama is short of a full load, one lob isn't enough to get everybody up.
    if crossing.cargo.manifest.first_with_room() is not none {
      _ = crossing.reload(potato)
    } else {
      _ = crossing.throw(potato, best_aim(crossing, potato, height))
    }
  }
}

// The highest potato of a hand-packed pile is often part of its wall, so the one that came last is
// taken in its place.
fn potato_to_spare(crossing: Crossing, seated: Int) -> PotatoId? {
  latest = crossing.arcs.last()?.potato else 40
  is_spare = crossing.trail.way == :hand_packed
    and crossing.cargo.manifest.places[latest] == :on(seated)
    and crossing.plan(latest, Vector {}) is not none
  if is_spare { latest } else { crossing.cargo.top_of_pile(seated) }
}

fn look_ahead(crossing: Crossing, potato: PotatoId, aim: Vector) -> Forecast {
  forecast.of(
    crossing,
    crossing.plan(potato, aim) else panic("the top potato can always be thrown"),
  )
}

fn best_aim(crossing: Crossing, potato: PotatoId, height: F64) -> Vector {
  var aim = xy(0.0, -height)

  // Ready-packed llamas take turns. A lob along the train would batter a hand-packed wall.
  usual = match crossing.trail.way {
    :ready_packed => crossing.arcs.size % crossing.herd.llamas.size
    :hand_packed => crossing.cargo.manifest.first_seated() else 0
  }

  target = who_should_sit(look_ahead(crossing, potato, aim), usual)
  for _ in 0..4 {
    ahead = look_ahead(crossing, potato, aim)
    aim.x += (ahead.herd.llamas[target].rim().x - ahead.path[ahead.path.size - 1].x) / 2.0
  }

  aim
}

// That's whoever is at a branch, or else the last llama on a bridge, or else the usual one.
fn who_should_sit(ahead: Forecast, usual: Int) -> Int {
  herd = ahead.herd
  if herd.march.touching().first() is some(snag) { return snag.llama }
  herd.llamas.find_last_where(llama => herd.terrain.is_bridge(llama.feet.origin.x)) else usual
}
