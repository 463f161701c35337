import ./crossing { Crossing }
import ./samples { level_trail, loads, straight_up, throw_from, wait_seconds, with_extra_on }
import ./trail { Trail, Wind }
import ./vector { xy }

test "the herd walks out from under a lob, and the next llama catches it and sits" {
  var crossing = with_extra_on(0)
  expect throw_from(edit crossing, 0, straight_up)
  wait_seconds(edit crossing, 1.0)
  expect loads(crossing) == [10, 12, 8, 10] and crossing.herd.pace > 100.0
  wait_seconds(edit crossing, 3.0)
  expect loads(crossing) == [10, 13, 8, 10] and crossing.herd.llamas[1].crouch == 1.0

  // It flies for 2.2 seconds, of which the herd spends 0.3 in getting up.
  expect crossing.herd.leader_x().is_near(1.9 * 105.0, 10.0)
  expect crossing.arcs.size == 1 and crossing.arcs[0].is_complete and crossing.moves() == 1
}

test "after a spill, no lob moves the herd until the potato is reloaded" {
  var crossing = with_extra_on(0)
  expect throw_from(edit crossing, 0, xy(400.0, -300.0))
  wait_seconds(edit crossing, 4.0)
  spilled = crossing.arcs[0].potato
  stopped_at = crossing.herd.leader_x()
  expect crossing.cargo.manifest.places[spilled] == :spilled
  expect throw_from(edit crossing, 0, xy(0.0, -100.0))
  wait_seconds(edit crossing, 2.0)
  expect crossing.reload(spilled)
  wait_seconds(edit crossing, 3.0)
  expect crossing.herd.leader_x() == stopped_at and crossing.moves() == 3
  expect throw_from(edit crossing, 0, straight_up)
  wait_seconds(edit crossing, 1.0)
  expect crossing.herd.leader_x() > stopped_at
}

test "a buried potato can't be thrown, and nor can two at the same moment" {
  var crossing = with_extra_on(0)
  expect not crossing.throw(0, straight_up)
  expect throw_from(edit crossing, 0, straight_up)
  wait_seconds(edit crossing, 0.2)
  expect not throw_from(edit crossing, 0, straight_up)
  wait_seconds(edit crossing, 0.4)
  expect throw_from(edit crossing, 0, straight_up)
}

test "the wind carries a lob along" {
  var crossing = with_extra_on(0, trail: Trail { ..level_trail(), wind: Wind { steady: -50.0 } })
  expect throw_from(edit crossing, 0, straight_up)
  wait_seconds(edit crossing, 2.05)
  arc = crossing.arcs[0]
  expect (crossing.cargo.potatoes[arc.potato].position.x - arc.points[0].x).is_near(-100.0, 5.0)
}

test "no potato can be thrown off the end of the cloth" {
  var crossing = with_extra_on(3)
  expect throw_from(edit crossing, 3, xy(-9999.0, 0.0))
  wait_seconds(edit crossing, 5.0)
  expect crossing.cargo.potatoes.all(potato => potato.position.x > -970.0)
}

test "a trail isn't finished until the last potato is aboard and at rest" {
  var crossing = with_extra_on(0, trail: Trail { ..level_trail(), length: 100 })
  expect throw_from(edit crossing, 0, xy(200.0, -300.0))
  wait_seconds(edit crossing, 5.0)
  expect crossing.herd.march.has_arrived() and not crossing.is_finished()
  expect crossing.reload(crossing.arcs[0].potato)
  while not crossing.cargo.manifest.is_all_loaded() { _ = crossing.step() }

  // The llama is still going down, and the bump may yet spill something.
  wait_seconds(edit crossing, 1.1)
  expect not crossing.is_finished()
  wait_seconds(edit crossing, 2.0)
  expect crossing.is_finished() and not throw_from(edit crossing, 0, straight_up)
}

test "a potato that rolls off a pile is nobody's load while it falls" {
  var crossing = with_extra_on(0)

  // This leaves it teetering on the tip of Agnes's nose.
  expect crossing.pick_up(40, :hold_at(xy(135.0, -400.0)))
  wait_seconds(edit crossing, 1.5)
  crossing.guide_hand(:drop_at(xy(135.0, 0.0)))
  wait_seconds(edit crossing, 4.0)
  expect crossing.cargo.manifest.places[40] == :spilled and crossing.herd.leader_x() > 0.0
}

test "rolling potatoes off a nose is no way to cross for free" {
  var crossing = Crossing(level_trail())
  for turn in 0..3 {
    start = crossing.herd.leader_x()
    expect crossing.pick_up(40, :drop_at(xy(start + 130.0, 0.0)))
    wait_seconds(edit crossing, 4.0)
    expect crossing.herd.leader_x() > start and crossing.moves() == turn
  }
}
