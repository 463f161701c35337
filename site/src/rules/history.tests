import random
import ./blunders { any_blunder, commit }
import ./crossing { Crossing }
import ./drover
import ./hand { Errand }
import ./inspector { Inspector, widest_load }
import ./manifest { PotatoId, potato_count }
import ./packer { ready_to_lob }
import ./passes { Pass, Route }
import ./samples {
  by_hand, has_shifted, level_trail, loads, straight_up, throw_from, top_potato, wait_seconds,
  with_extra_on,
}
import ./terrain { Bridge, Terrain }
import ./trail { Trail, Way }
import ./vector { xy }

// Picks a potato up as the page does, and returns the crossing from just before.
fn lift(edit crossing: Crossing, edit past: History, potato: PotatoId, errand: Errand) -> Crossing {
  before = copy crossing
  expect crossing.pick_up(potato, errand) and crossing.hand?.potato == potato
  past.note_pickup(before)
  before
}

fn expect_back_at(crossing: Crossing, before: Crossing) {
  expect crossing.cargo == before.cargo and crossing.herd == before.herd
  expect crossing.hand is none and crossing.is_under_way()
}

test "whichever potato is lifted from the flats' towers, they come back exactly, and stay at rest" {
  set_time_limit(5m)
  var crossing = ready_to_lob(:salt_flats), past = History(), spills = 0
  for potato in 0..potato_count {
    before = lift(edit crossing, edit past, potato, :hold_at(xy(-110.0, -550.0)))
    wait_seconds(edit crossing, 1.0)
    crossing.guide_hand(:drop_at(before.cargo.potatoes[potato].position))
    wait_seconds(edit crossing, 3.0)
    if crossing.cargo.manifest.places.has(:spilled) { spills += 1 }
    expect past.undo(edit crossing) and not past.can_undo(crossing)
    expect_back_at(crossing, before)
    wait_seconds(edit crossing, 2.0)
    expect not has_shifted(crossing, before)
  }

  expect spills > 0 and crossing.is_tied() and crossing.moves() == 0
}

// Whether a potato is now wholly to one side of the basket that it started in.
fn has_any_strayed(crossing: Crossing, start: Crossing) -> Bool {
  any id, place in start.cargo.manifest.places {
    place is :on(llama)
      and (crossing.cargo.potatoes[id].position.x - crossing.herd.llamas[llama].rim().x).abs()
        > widest_load / 2.0
  }
}

test "putting any potato back moves no herd and ends no undoing, if none leaves its basket" {
  set_time_limit(5m)
  (pass, has_lobbed) = (each(Pass.all), each(false, true))
  var start = with_extra_on(0, trail: pass.trail()), kept = 0
  if has_lobbed { drover.play(edit start, 340.0, turns: 1) }
  wait_seconds(edit start, 7.0)
  expect start.cargo.manifest.is_all_loaded() and start.arcs.is_empty() != has_lobbed
  for potato in 0..potato_count {
    var crossing = copy start, past = History()
    spot = start.cargo.potatoes[potato].position
    _ = lift(edit crossing, edit past, potato, :hold_at(spot - xy(0.0, 250.0)))
    wait_seconds(edit crossing, 1.0)
    crossing.guide_hand(:drop_at(spot))
    for _ in 0..300 {
      if not has_any_strayed(crossing, start) { _ = crossing.step() }
    }

    if has_any_strayed(crossing, start) { continue }
    kept += 1
    expect crossing.herd.march.distance == start.herd.march.distance and past.can_undo(crossing)
    expect crossing.pick_up(potato, :pack_on(0))
    expect crossing.moves() == if has_lobbed { 3 } else { 0 }
  }

  expect kept >= 30
}

test "each press goes back one more pickup, as far as the latest hundred" {
  set_time_limit(2m)
  var crossing = Crossing(by_hand(:meadow)), past = History(), befores = List<Crossing>()
  for i in 0..103 {
    befores.push(lift(edit crossing, edit past, i % 7, :pack_on(i % 4)))
    while crossing.hand is not none { _ = crossing.step() }
  }

  for before in reverse befores[3..] {
    expect past.undo(edit crossing)
    expect_back_at(crossing, before)
  }

  expect not past.undo(edit crossing)
  expect_back_at(crossing, befores[3])
}

test "a lob is never undone, but a pickup after it is, and stays counted" {
  var crossing = ready_to_lob(:meadow), past = History()
  _ = lift(edit crossing, edit past, 40, :pack_on(1))
  wait_seconds(edit crossing, 3.0)
  expect past.can_undo(crossing) and crossing.throw(40, straight_up)
  expect not past.undo(edit crossing)
  wait_seconds(edit crossing, 8.0)
  expect not past.undo(edit crossing)

  before = lift(edit crossing, edit past, 0, :pack_on(3))
  wait_seconds(edit crossing, 0.2)
  expect past.undo(edit crossing) and not past.undo(edit crossing)
  expect_back_at(crossing, before)
  expect crossing.moves() == 2 and not crossing.is_tied() and crossing.herd.leader_x() > 100.0
}

test "a lob that gains no ground can't be undone either" {
  var crossing = Crossing(level_trail()), past = History()
  _ = lift(edit crossing, edit past, 0, :pack_on(1))
  wait_seconds(edit crossing, 2.0)
  expect throw_from(edit crossing, 3, straight_up)
  wait_seconds(edit crossing, 4.0)
  expect crossing.herd.march.distance == 0 and not past.undo(edit crossing)
}

test "a potato that rolls off puts an end to undoing only if the herd walks under it" {
  way = each(Way.all)
  var crossing = if way == :hand_packed { ready_to_lob(:meadow) } else { with_extra_on(0) }
  var past = History()
  _ = lift(edit crossing, edit past, 40, :drop_at(crossing.herd.llamas[2].head() + xy(26.0, 0.0)))
  while not crossing.cargo.manifest.may_walk() { _ = crossing.step() }

  // A tied herd can go back even to the middle of the fall.
  var hasty = copy crossing, hasty_past = copy past
  _ = lift(edit hasty, edit hasty_past, 0, :hold_at(xy(0.0, -500.0)))
  expect hasty_past.can_undo(hasty) == (way == :hand_packed)

  wait_seconds(edit crossing, 3.0)
  expect (crossing.herd.march.distance > 0) == (way == :ready_packed)
  expect past.undo(edit crossing) == (way == :hand_packed)
}

test "a lob that has spilled doesn't fly again, though a pickup was made while it was in the air" {
  var crossing = if each(true, false) { with_extra_on(0) } else { Crossing(level_trail()) }
  var past = History()
  potato = top_potato(crossing, 0)
  expect crossing.throw(potato, xy(300.0, -300.0))
  wait_seconds(edit crossing, each(0.0, 1.0))
  _ = lift(edit crossing, edit past, top_potato(crossing, 3), :hold_at(xy(-672.0, -500.0)))
  expect not past.undo(edit crossing)
  wait_seconds(edit crossing, 4.0)
  expect not past.undo(edit crossing) and crossing.cargo.manifest.places[potato] == :spilled
}

test "a bridge that a pickup tilted hangs as it did, and a branch that it ducked is still to duck" {
  terrain = Terrain { waypoints: [xy(0.0, 0.0)], bridges: [Bridge { from: -300.0, to: 560.0 }] }
  var crossing = with_extra_on(3, trail: Trail { ..level_trail(), terrain, branches: [100] })
  var past = History()
  wait_seconds(edit crossing, 4.0)
  before = lift(edit crossing, edit past, 40, :pack_on(0))
  wait_seconds(edit crossing, 4.0)
  expect crossing.herd.terrain.bridges[0].low_point < 0.5
  expect (before.herd.march.snags.size, crossing.herd.march.snags.size) == (2, 1)
  expect past.undo(edit crossing) and loads(crossing) == [10, 12, 8, 11]
  expect_back_at(crossing, before)
  wait_seconds(edit crossing, 10.0)
  expect not has_shifted(crossing, before)
}

test "the last pickup of a trail can be undone until the crossing is finished" {
  var crossing = Crossing(Trail { ..level_trail(), length: 0 }), past = History()
  for _ in 0..2 {
    _ = lift(edit crossing, edit past, 40, :pack_on(0))
    while not crossing.cargo.manifest.is_all_loaded() { _ = crossing.step() }

    expect past.undo(edit crossing)
    wait_seconds(edit crossing, 2.0)
    expect crossing.is_under_way()
  }

  _ = lift(edit crossing, edit past, 40, :pack_on(0))
  wait_seconds(edit crossing, 5.0)
  expect crossing.is_finished() and not past.undo(edit crossing)
}

test "undoing blunders at any moment keeps every rule, and the trail can still be finished" {
  set_time_limit(10m)
  route = Route { pass: each(Pass.gorge, Pass.low_wood), way: each(Way.all) }
  var crossing = if route.way == :hand_packed {
    ready_to_lob(route.pass)
  } else {
    Crossing(route.trail())
  }

  var past = History(), rng = random.new(Int(route.pass)), undone = 0
  for _ in 0..12 {
    for _ in 0..5 {
      before = copy crossing
      commit(edit crossing, any_blunder(edit rng))
      if crossing.hand != before.hand { past.note_pickup(before) }
      var watcher = Inspector()
      watcher.watch(edit crossing, 2.0 * rng.float())
      (moves, distance) = (crossing.moves(), crossing.herd.march.distance)
      while rng.below(3) > 0 and past.undo(edit crossing) { undone += 1 }

      expect crossing.moves() == moves and crossing.herd.march.distance == distance
    }

    // The drover's own pickups aren't noted, and it may leave a lob in the air.
    drover.play(edit crossing, 340.0, turns: 2)
    wait_seconds(edit crossing, 3.0)
    past = History()
  }

  drover.play(edit crossing, 340.0)
  expect crossing.is_finished() and undone >= 10
}
