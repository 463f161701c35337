// What comes of having more than one potato in the air.
import ./contacts
import ./crossing { Crossing }
import ./inspector { Inspector }
import ./manifest { Place }
import ./samples { loads, straight_up, throw_from, top_potato, wait_seconds, with_extra_on }
import ./vector { Vector, xy }

fn in_the_air(crossing: Crossing) -> Int { crossing.cargo.manifest.count(:midair) }

test "a second lob can follow after half a second, and no sooner" {
  var crossing = with_extra_on(0)
  expect throw_from(edit crossing, 0, straight_up)
  for _ in 0..60 {
    expect not throw_from(edit crossing, 1, straight_up)
    _ = crossing.step()
  }

  expect throw_from(edit crossing, 1, straight_up)
  expect in_the_air(crossing) == 2 and crossing.moves() == 2
}

test "a lob from the catcher's pile makes room, and the herd walks on through the catch" {
  var crossing = with_extra_on(0), watcher = Inspector()
  expect throw_from(edit crossing, 0, straight_up)
  watcher.watch(edit crossing, 1.5)
  expect throw_from(edit crossing, 1, xy(20.0, -340.0))
  watcher.watch(edit crossing, 1.5)
  expect crossing.arcs.map(arc => arc.is_complete) == [true, false]
  expect loads(crossing) == [10, 12, 8, 10] and crossing.herd.pace > 100.0
  watcher.watch(edit crossing, 3.0)
  expect loads(crossing) == [10, 12, 9, 10] and crossing.moves() == 2

  // One or the other flies for 3.8 seconds, of which the herd spends 0.3 in getting up.
  expect crossing.herd.leader_x().is_near(3.5 * 105.0, 15.0)
}

test "a catch that seats a llama, or a spill, stops the herd under a potato that's still flying" {
  (aim, landing) = each((straight_up, Place.on(1)), (xy(400.0, -300.0), Place.spilled))
  var crossing = with_extra_on(0), watcher = Inspector()
  expect throw_from(edit crossing, 0, aim)
  watcher.watch(edit crossing, 1.5)
  expect throw_from(edit crossing, 2, straight_up)
  while not crossing.arcs[0].is_complete { watcher.watch(edit crossing, 0.001) }

  // This ends at the bump, which may shake a potato loose for long enough to get the llama up.
  stopped_at = crossing.herd.leader_x()
  watcher.watch(edit crossing, 0.6)
  expect crossing.cargo.manifest.places[crossing.arcs[0].potato] == landing
  expect in_the_air(crossing) == 1 and crossing.herd.leader_x() == stopped_at > 150.0
}

type Lobs = List<(u8, i8, u8)> where it.size <= 8

test "whatever is juggled comes down, and each lob costs a move and leaves an arc" (lobs: Lobs) {
  var crossing = with_extra_on(0), watcher = Inspector()
  for (llama, across, up) in lobs {
    expect throw_from(edit crossing, llama % 4, xy(F64(across), -145.0 - F64(up)))
    watcher.watch(edit crossing, 0.51)
  }

  watcher.watch(edit crossing, 7.0)
  expect in_the_air(crossing) == 0 and crossing.herd.pace == 0.0
  expect crossing.moves() == lobs.size and crossing.arcs.count(arc => arc.is_complete) == lobs.size
}

// Derek's top potato is held high over the one that's next to fly from Agnes.
fn holding_one_overhead() -> (Crossing, Vector) {
  var crossing = with_extra_on(0)
  overhead = xy(crossing.cargo.potatoes[top_potato(crossing, 0)].position.x, -610.0)
  expect crossing.pick_up(top_potato(crossing, 3), :hold_at(overhead))
  wait_seconds(edit crossing, 0.5)
  (crossing, overhead)
}

test "a potato isn't let go inside one that's flying past the hand" {
  (start, overhead) = holding_one_overhead()
  var crossing = start
  held = crossing.hand?.potato else panic("it's holding one")
  expect throw_from(edit crossing, 0, xy(0.0, -400.0))
  wait_seconds(edit crossing, 1.2)
  crossing.guide_hand(:drop_at(overhead))
  while crossing.hand is not none { _ = crossing.step() }

  potatoes = crossing.cargo.potatoes
  expect contacts.clearance(potatoes[held], [potatoes[crossing.arcs[0].potato]], []) > -2.0
}

test "neither a drop nor a flick is let go inside anything, however the two are timed" {
  set_time_limit(2m)
  (start, overhead) = holding_one_overhead()
  var crossing = start, watcher = Inspector()
  delay = 0.04 * F64(each(20..40))
  for is_lob in each([true, false], [false, true]) {
    if is_lob {
      expect throw_from(edit crossing, 0, xy(0.0, -400.0))
    } else {
      crossing.guide_hand(:drop_at(overhead))
    }

    watcher.watch(edit crossing, delay)
  }

  expect crossing.cargo.potatoes.all(potato => potato.layer != :in_fingers)
}
