// Where the potatoes are when a crossing starts.
import ./cargo { Cargo }
import ./herd { spacing }
import ./manifest { herd_limit, potato_count }
import ./surroundings { Surroundings }
import ./trail { Trail }
import ./vector { xy }

// The piles get a sixth of a second to settle after each round, and three quarters at the end.
const steps_between_rounds = 20
const steps_to_come_to_rest = 90

// The spare potato is lowered toward this. It's clear of the leader's nose, and far underground.
const spare_target = xy(190.0, 1000.0)

// The heap runs back from this far ahead of the leader, and is a little longer than the herd. A
// short herd's is longer still, which keeps it low.
const heap_front = 250
const heap_overhang = 100
const shortest_heap = 620

// The heap's potatoes are about a length apart, in rows that are about a thickness apart. The
// middles of the bottom row are half a thickness up, so each has only a little way to fall.
const heap_pitch = 44
const row_height = 31.0
const bottom_row_height = 17.0

pub fn of(trail: Trail, around: Surroundings) -> Cargo {
  var load = Cargo(trail.bearers.map(bearer => bearer.limit))
  match trail.way {
    :ready_packed => pack(edit load, around)
    :hand_packed => tip_out(edit load, around)
  }

  for _ in 0..steps_to_come_to_rest { _ = load.step(around) }

  load
}

// Gives each llama with room one potato at a time, and lets them settle in between. The one that's
// left over lies on the path ahead.
fn pack(edit load: Cargo, around: Surroundings) {
  var next = 0
  for round in 0..(load.manifest.limits.max() else 0) {
    for number, llama in around.llamas {
      if round >= load.manifest.limits[number] { continue }
      load.put(next, load.hollow(next, llama, around))
      next += 1
    }

    for _ in 0..steps_between_rounds { _ = load.step(around) }
  }

  load.put(herd_limit, load.lower(herd_limit, spare_target, around))
}

// Lays the potatoes beside the herd, in as many rows as it takes to keep them all in view.
fn tip_out(edit load: Cargo, around: Surroundings) {
  length = max(around.llamas.size * spacing + heap_overhang, shortest_heap)
  var id = 0, row = 0
  while id < potato_count {
    // Each row lies in the dips of the one below.
    inset = row * heap_pitch / 2
    for behind in inset..length - inset by heap_pitch {
      if id == potato_count { break }
      x = F64(heap_front - behind)
      load.spill(id, xy(x, around.terrain.ground_y(x) - bottom_row_height - row_height * F64(row)))
      id += 1
    }

    row += 1
  }
}
