import ./blunders { Blunder, commit, expect_to_muddle_across }
import ./crossing { Crossing }
import ./drover
import ./inspector { Inspector }
import ./samples { loads }

test "every trail starts with forty potatoes packed" {
  trail = Pass.all[each(0..7)].trail()
  expect loads(Crossing(trail)) == trail.bearers.map(bearer => bearer.limit)
}

test "every trail can be finished within its par" {
  set_time_limit(5m)
  for pass in Pass.all {
    expect [400.0, 320.0, 360.0].any(height => {
      var crossing = Crossing(pass.trail())
      drover.play(edit crossing, height)
      crossing.is_finished() and crossing.moves() <= pass.par
    })
  }
}

test "a potato that's pinched between a stake and a neck doesn't burst the pile" {
  set_time_limit(2m)

  // The gap behind Eulalia's neck opens on the way up, and closes on the way down.
  var crossing = Crossing(Trail {
    ..Pass.summit.trail(),
    length: 900,
    terrain: land([(-500, 130), (250, 0), (1000, 130)]),
  })

  expect crossing.pick_up(40, :drop_at(xy(each(55.0, 60.0), 0.0)))
  drover.play(edit crossing, 340.0)
  expect crossing.is_finished()
}

type Blunders = List<Blunder> where it.size <= 12

fn expect_every_load_above_its_llama(crossing: Crossing) {
  for id, potato in crossing.cargo.potatoes {
    if crossing.cargo.manifest.places[id] is :on(llama) {
      expect (potato.position.x - crossing.herd.llamas[llama].feet.origin.x).abs()
        < 130.0 + 0.25 * potato.velocity.length() + potato.reach
    }
  }
}

fn expect_to_recover_from(blunders: [Blunder]) {
  var crossing = Crossing(Trail {
    ..Pass.summit.trail(),
    length: 500,
    terrain: land([(0, 0)], bridges: [(-560, 300)]),
    branches: [340],
  })

  var watcher = Inspector()
  for blunder in blunders {
    commit(edit crossing, blunder)
    for _ in 0..10 {
      watcher.watch(edit crossing, 0.1)
      expect_every_load_above_its_llama(crossing)
    }
  }

  drover.play(edit crossing, 300.0)
  expect crossing.is_finished()
}

test "no run of blunders loses a potato, or stops a trail from being finished" (
  blunders: Blunders,
) {
  set_time_limit(5m)
  expect_to_recover_from(blunders)
}

test "a potato that glances off a nose isn't the load of the llama that it's flying over" {
  expect_to_recover_from([
    :pile_on(0, 0), :drop(0, 0), :drop(1, 0), :pile_on(0, 0), :wild_lob(0, -26, 0),
  ])
}

test "every trail can be finished, with blunders all the way along it" {
  set_time_limit(10m)
  expect_to_muddle_across(each(Pass.all), each(0..3))
}

test "every trail can be finished after every potato has been tipped out" {
  set_time_limit(10m)
  var crossing = Crossing(each(Pass.all).trail())
  var watcher = Inspector()
  for potato in 0..41 {
    _ = crossing.pick_up(potato, :drop_at(xy(260.0, -200.0)))
    watcher.watch(edit crossing, 0.5)
  }

  watcher.watch(edit crossing, 1.0)
  expect crossing.cargo.manifest.count(:spilled) == 41
  drover.play(edit crossing, 300.0)
  expect crossing.is_finished()
}

test "a spilled potato rides on a bridge that's tilting, and doesn't sink through it" {
  var crossing =
    Crossing(Trail { ..Pass.summit.trail(), terrain: land([(0, 0)], bridges: [(-560, 300)]) })
  var watcher = Inspector()
  expect crossing.pick_up(0, :pack_on(1))
  for _ in 0..30 {
    watcher.watch(edit crossing, 0.1)
    expect_every_load_above_its_llama(crossing)
  }
}
