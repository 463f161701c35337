import ./contacts
import ./inspector { expect_posture, has_crossed }
import ./llama { Character }
import ./manifest { Manifest }
import ./potato { Potato }
import ./samples { level_trail }
import ./terrain { Bridge }
import ./trail { Bearer, Trail }
import ./tumble { Solver }
import ./vector { xy }

// Everyone has a full load, and the extra potato is on `seated`, or else in the air.
fn loaded(seated: Int?) -> Manifest {
  var manifest = Manifest([10, 10, 10, 10])
  for potato in 0..40 { manifest.record(potato, :landed_on(potato / 10)) }

  manifest.record(40, :landed_on(seated else 0))
  if seated is none { manifest.record(40, :flicked) }
  manifest
}

// Returns the number of bumps.
fn run(edit herd: Herd, seated: Int?, seconds: Int) -> Int {
  manifest = loaded(seated)
  var bumps = 0
  for _ in 0..seconds * 120 {
    if herd.step(manifest) { bumps += 1 }
  }

  bumps
}

test "the llama that's over its limit sits with one bump, which sets its basket swaying" {
  var herd = Herd(level_trail())
  expect run(edit herd, 2, 1) == 1
  expect herd.llamas.map(llama => llama.crouch) == [0.0, 0.0, 1.0, 0.0]
  expect herd.llamas.map(llama => llama.sway.offset.abs() > 0.01) == [false, false, true, false]
  expect herd.leader_x() == 0.0
}

test "the herd rises and strolls on in line, and stops dead at a landing" {
  var herd = Herd(level_trail())
  _ = run(edit herd, 2, 1)
  _ = run(edit herd, none, 2)
  walked = herd.leader_x()
  expect 160.0 < walked < 200.0 and herd.llamas[2].crouch < 0.001
  _ = run(edit herd, 0, 1)
  expect herd.llamas.map(llama => llama.feet.origin.x)
    == [walked, walked - 224.0, walked - 448.0, walked - 672.0]
}

// Agnes is given the extra potato and relieved of it in turn, each for that many steps.
fn dither(spells: [u8]) {
  var herd = Herd(level_trail())
  for turn, steps in spells {
    is_over = turn % 2 == 0
    manifest = loaded(if is_over { 0 } else { none })
    for step in 1..=Int(steps) {
      earlier = herd.llamas[0].crouch
      has_bumped = herd.step(manifest)
      expect_posture(herd.llamas[0], is_over, step)
      expect (herd.llamas[0].crouch - earlier).abs() < 0.031
      expect has_bumped == (herd.llamas[0].crouch == 1.0 and earlier < 1.0)
      expect herd.llamas[1..].all(other => other.crouch == 0.0)
    }
  }
}

test "a llama follows a load that changes halfway, smoothly, and bumps as it reaches the ground" (
  spells: List<u8>,
) {
  dither(spells)
}

test "a llama that's relieved of its load too late to stop still sits with a bump" {
  dither([66, 4, 130, 130])
}

test "a branch stops each tall llama in turn, and lets the short ones by" {
  var herd = Herd(Trail { ..level_trail(), branches: [200] })
  _ = run(edit herd, none, 4)
  _ = run(edit herd, 1, 1)
  _ = run(edit herd, none, 1)
  expect herd.leader_x() == 210.0
  _ = run(edit herd, 0, 1)
  _ = run(edit herd, none, 9)
  expect herd.leader_x() == 658.0
  _ = run(edit herd, 2, 1)
  _ = run(edit herd, none, 9)
  expect herd.leader_x() > 1500.0
}

test "seating the last llama on a bridge gets the herd off it sooner than seating the leader" {
  var trail = level_trail()
  trail.terrain.bridges = [Bridge { from: -700.0, to: 160.0 }]
  var leader_sat = Herd(trail), last_sat = Herd(trail)
  _ = run(edit leader_sat, 0, 3)
  _ = run(edit last_sat, 3, 3)
  _ = run(edit leader_sat, none, 3)
  _ = run(edit last_sat, none, 3)
  expect leader_sat.is_toiling_up_a_bridge() and not last_sat.is_toiling_up_a_bridge()
  expect last_sat.leader_x() > 2.5 * leader_sat.leader_x()
}

test "the fastest potato can't pass through a basket that's sinking, swaying or rising" (
  number: u8,
  moment: u8,
  spot: u8,
  is_from_inside: Bool,
) {
  // Agnes has the tallest stakes of any trail. She bumps at step 68, and gets up from step 120.
  var trail = level_trail()
  trail.bearers[0].limit = 20
  var herd = Herd(trail)
  (sitting, walking) = (loaded(0), loaded(none))
  for step in 0..Int(moment) {
    _ = herd.step(if step < 120 { sitting } else { walking })
  }

  // Her first three rails are the floor and the stakes. Each is shot at squarely, from close by.
  (part, furthest) = each((0, 0.7), (1, 0.9), (2, 0.9))
  var rails = herd.rails()
  target = rails[part].from.toward(rails[part].to, 0.3 + (furthest - 0.3) * F64(spot) / 255.0)
  inward = (rails[part].to - rails[part].from).direction().perpendicular()
    * if part == 1 { 1.0 } else { -1.0 }
  side = if is_from_inside or part == 0 { inward } else { -inward }
  var potatoes = [Potato(number)], solver = Solver()
  potatoes[0].move_to(target + side * (40.0 + F64(number % 13)), F64(number))
  potatoes[0].velocity = side * -1500.0
  expect contacts.clearance(potatoes[0], [], rails[..3]) > 0.0

  var has_hit = false
  for step in Int(moment)..Int(moment) + 60 {
    (start, earlier) = (potatoes[0].position, rails)
    _ = herd.step(if step < 120 { sitting } else { walking })
    rails = herd.rails_since(rails)
    if not solver.step(edit potatoes, rails[..3], herd.terrain)
        .all(contact => contact.obstacle == :ground) {
      has_hit = true
    }

    for i in 0..3 {
      expect not has_crossed(start, earlier[i], potatoes[0].position, rails[i])
    }

    expect contacts.clearance(potatoes[0], [], rails[..3]) > -3.0
  }

  expect has_hit
}

// One potato is dropped `across` from the leader's front stake, on a climb as steep as the
// summit's. The herd carries it over the top, and the leader sits now and then on the way.
fn expect_none_through_on_a_hill(leader: Bearer, number: Int, across: F64) {
  var trail = level_trail()
  trail.bearers[0] = leader
  trail.terrain.waypoints = [xy(-275.0, 105.0), xy(275.0, 0.0), xy(1025.0, 130.0)]
  var herd = Herd(trail), potatoes = [Potato(number)], solver = Solver()
  var rails = herd.rails()
  potatoes[0].move_to(rails[2].to + xy(across, -200.0), F64(number))
  (sitting, walking) = (loaded(0), loaded(none))
  for step in 0..1800 {
    (start, earlier) = (potatoes[0].position, rails)
    _ = herd.step(if step % 400 < 150 { sitting } else { walking })
    rails = herd.rails_since(rails)
    touching = solver.step(edit potatoes, rails, herd.terrain)
    if touching.any(contact => contact.obstacle == :ground) { return }
    for i, rail in rails {
      expect not has_crossed(start, earlier[i], potatoes[0].position, rail)
    }
  }
}

test "a potato that's pinched behind Eulalia's head isn't forced through her stake" {
  expect_none_through_on_a_hill(Bearer { character: :eulalia, limit: 13 }, 1, 12.0)
}

test "no potato is forced through any part of any llama, wherever it lies and whatever the slope" (
  character: Character,
  limit: u8,
  number: u8,
  across: i8,
) {
  set_time_limit(2m)
  leader = Bearer { character, limit: 5 + Int(limit) % 16 }

  // These are behind its neck, and between its basket and the next llama's nose.
  gap = each(10.0, -150.0)
  expect_none_through_on_a_hill(leader, number, gap + F64(across) / 10.0)
}

// The herd starts on a bridge, and Agnes meets a branch after 100.
fn obstacle_course() -> Trail {
  Trail {
    ..level_trail(),
    length: 900,
    terrain: Terrain { waypoints: [xy(0.0, 0.0)], bridges: [Bridge { from: -560.0, to: 300.0 }] },
    branches: [200],
  }
}

test "a herd that's saved and resumed goes on as if it hadn't been" (spells: List<(u8, u8)>) {
  var herd = Herd(obstacle_course())
  for (sitter, steps) in spells {
    manifest = loaded(if sitter % 8 < 4 { Int(sitter % 8) } else { none })
    var resumed = Herd.resume(obstacle_course(), herd.save()) else panic("the save was refused")
    expect resumed.llamas == herd.llamas
    for _ in 0..=steps { expect resumed.step(manifest) == herd.step(manifest) }

    expect resumed == herd
  }
}

test "a herd that couldn't have got that way isn't resumed" {
  trail = obstacle_course()
  start = Herd(trail).save()
  (for_agnes, for_consuelo) = (start.unducked[0], start.unducked[1])
  expect Herd.resume(trail, SavedHerd { ..start, distance: 21_000 }) is not none
  expect Herd.resume(trail, SavedHerd { ..start, distance: 90_000, unducked: [] }) is not none
  for damaged in [
    SavedHerd { ..start, distance: 90_001, unducked: [] },
    SavedHerd { ..start, distance: 21_001 },
    SavedHerd { ..start, distance: 9999, unducked: [for_consuelo] },
    SavedHerd { ..start, unducked: start.unducked + [Snag { ..for_agnes, llama: 4 }] },
    SavedHerd { ..start, pace: F64.nan() },
    SavedHerd { ..start, postures: start.postures[1..] },
    SavedHerd { ..start, postures: start.postures.map(each => Posture { ..each, crouch: 1.1 }) },
    SavedHerd { ..start, low_points: [] },
    SavedHerd { ..start, low_points: [1.0] },
  ] {
    expect Herd.resume(trail, damaged) is none
  }
}
