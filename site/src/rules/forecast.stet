// Looks ahead to where a lob will come down, and where the herd will have got to by then.
import ./crossing { Crossing }
import ./herd { Herd }
import ./lob { Lob, flick_speed }
import ./tumble { gravity, step_seconds }
import ./vector { Vector, xy }

const potato_radius = 15.0

// A potato that comes down within this distance of a basket's middle clears its stakes.
const catching_reach = 42.0

// `catcher` is the llama whose basket it drops into. Whether it stays there is up to the pile.
pub data Forecast { path: List<Vector>, herd: Herd, catcher: Int? }

pub fn of(crossing: Crossing, lob: Lob) -> Forecast {
  var manifest = copy crossing.cargo.manifest
  manifest.record(lob.potato, :flicked)
  var herd = crossing.herd
  start = crossing.cargo.potatoes[lob.potato].position
  release_time = crossing.seconds() + start.distance_to(lob.from) / flick_speed
  var position = lob.from, velocity = lob.velocity, time = crossing.seconds()
  var path: List<Vector> = [start]
  loop {
    time += step_seconds
    _ = herd.step(manifest)
    if time < release_time { continue }
    velocity += xy(crossing.trail.wind.at(time), gravity) * step_seconds
    position += velocity * step_seconds
    path.push(position)
    catcher = if velocity.y > 0.0 { catcher_at(herd, position) } else { none }
    if catcher is not none or hits_something(herd, position) {
      return Forecast { path, herd, catcher }
    }
  }
}

fn catcher_at(herd: Herd, position: Vector) -> Int? {
  herd.llamas.find_where(llama => {
    rim = llama.rim()
    (position.x - rim.x).abs() < catching_reach and position.y + potato_radius > rim.y
  })
}

fn hits_something(herd: Herd, position: Vector) -> Bool {
  for number, llama in herd.llamas {
    // This runs in every frame while the player aims, so it skips llamas that are out of reach.
    if llama.rim().distance_to(position) > llama.stake_height + 120.0 { continue }
    if llama.rails(number).any(rail => rail.gap_to(position, potato_radius) < 0.0) { return true }
  }

  position.y + potato_radius > herd.terrain.ground_y(position.x)
}
