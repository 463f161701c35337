// Looks ahead to where a lob will come down, and where the herd will have got to by then.
import ./crossing { Crossing }
import ./herd { Herd }
import ./lob { Lob, flick_speed }
import ./manifest { Happening, PotatoId, potato_count }
import ./surroundings { hems_of }
import ./tumble { gravity, step_seconds }
import ./vector { Vector, xy }

const potato_radius = 15.0

// A potato that comes down within this distance of a basket's middle clears its stakes.
const catching_reach = 42.0

// `catcher` is the llama whose basket it drops into. Whether it stays there is up to the pile.
pub data Forecast { path: List<Vector>, herd: Herd, catcher: Int? }

data Flight { potato: PotatoId, position: Vector, velocity: Vector }

pub fn of(crossing: Crossing, lob: Lob) -> Forecast {
  var manifest = copy crossing.cargo.manifest
  manifest.record(lob.potato, :flicked)
  var herd = crossing.herd, time = crossing.seconds()
  start = crossing.cargo.potatoes[lob.potato].position
  release_time = time + start.distance_to(lob.from) / flick_speed
  var flight = Flight { potato: lob.potato, position: lob.from, velocity: lob.velocity }
  var others = already_flying(crossing)
  var path: List<Vector> = [start]
  loop {
    time += step_seconds
    _ = herd.step(manifest)
    for edit other in others {
      if manifest.places[other.potato] != :midair { continue }
      if other.step(crossing, herd, time) is some(ending) { manifest.record(other.potato, ending) }
    }

    if time < release_time { continue }
    ending = flight.step(crossing, herd, time)
    path.push(flight.position)
    if ending is some(:landed_on(catcher)) { return Forecast { path, herd, catcher } }
    if ending is not none { return Forecast { path, herd, catcher: none } }
  }
}

fn already_flying(crossing: Crossing) -> List<Flight> {
  var flights = List<Flight>()
  for id in 0..potato_count {
    if crossing.cargo.manifest.places[id] != :midair { continue }
    potato = crossing.cargo.potatoes[id]
    flights.push(Flight { potato: id, position: potato.position, velocity: potato.velocity })
  }

  flights
}

// Returns how the flight has ended, if it has. Anything but a clean catch is taken for a spill.
fn Flight.step(edit self, crossing: Crossing, herd: Herd, time: F64) -> Happening? {
  blown = @velocity + xy(crossing.trail.wind.at(time), gravity) * step_seconds
  @velocity = hems_of(crossing.trail).turn_back(@position, blown)
  @position += @velocity * step_seconds
  if @velocity.y > 0.0 and catcher_at(herd, @position) is some(llama) { return :landed_on(llama) }
  if hits_something(herd, @position) { :hit_ground } else { none }
}

fn catcher_at(herd: Herd, position: Vector) -> Int? {
  herd.llamas.find_where(llama => {
    top = llama.top_of_load()
    (position.x - top.x).abs() < catching_reach and position.y + potato_radius > top.y
  })
}

fn hits_something(herd: Herd, position: Vector) -> Bool {
  for number, llama in herd.llamas {
    // This runs in every frame while the player aims, so it skips llamas that are out of reach.
    if llama.top_of_load().distance_to(position) > llama.load_height + 120.0 { continue }
    if llama.rails(number).any(rail => rail.gap_to(position, potato_radius) < 0.0) { return true }
  }

  position.y + potato_radius > herd.terrain.ground_y(position.x)
}
