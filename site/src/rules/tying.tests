// The start of a hand-packed crossing, while the herd is tied to its post.
import ./crossing { Crossing, SavedCrossing }
import ./herd { SavedHerd }
import ./inspector { Inspector }
import ./manifest { PotatoId }
import ./packer { carefully_packed, ready_to_lob }
import ./passes { Pass }
import ./reload { Reload }
import ./samples {
  by_hand, first_spill, loads, straight_up, throw_from, wait_seconds, with_forty_packed,
}
import ./vector { xy }

test "a hand-packed crossing starts tied, with all 41 lying still on the ground" {
  var crossing = Crossing(by_hand(each(Pass.all)))
  expect crossing.cargo.manifest.count(:spilled) == 41 and crossing.cargo.is_at_rest()
  expect crossing.is_tied() and not crossing.is_under_way() and crossing.moves() == 0
  var watcher = Inspector()
  watcher.watch(edit crossing, 2.0)
  expect crossing.cargo.potatoes.all(potato => potato.velocity.length() < 1.0)
}

test "every full load stands well above hand-packed stakes" {
  set_time_limit(2m)
  crossing = with_forty_packed(by_hand(each(Pass.all)))
  for number, llama in crossing.herd.llamas {
    tops = crossing.cargo.pile(number).map(id => crossing.cargo.potatoes[id].top())
    expect tops.any(top => top < llama.rim().y - 25.0)
  }
}

test "a tied llama sits as usual, and no lob is taken until all 41 are aboard" {
  var crossing = Crossing(by_hand(:meadow))
  for potato in 0..11 {
    expect crossing.pick_up(potato, :pack_on(0))
    wait_seconds(edit crossing, 1.5)
  }

  expect loads(crossing) == [11, 0, 0, 0] and crossing.herd.llamas[0].crouch == 1.0
  expect not throw_from(edit crossing, 0, straight_up)
  expect crossing.is_tied() and crossing.moves() == 0
}

test "a tied herd doesn't walk under a potato that rolls off, and the first lob unties it" {
  var crossing = carefully_packed(:meadow)
  last = first_spill(crossing)
  expect crossing.pick_up(last, :drop_at(crossing.herd.llamas[0].head() + xy(26.0, 0.0)))
  var steps_in_midair = 0
  for _ in 0..480 {
    _ = crossing.step()
    if crossing.cargo.manifest.may_walk() { steps_in_midair += 1 }
  }

  expect steps_in_midair > 20 and crossing.cargo.manifest.places[last] == :spilled
  expect crossing.pick_up(last, :pack_on(1))
  expect not throw_from(edit crossing, 0, straight_up)
  wait_seconds(edit crossing, 3.0)
  expect crossing.herd.march.distance == 0 and crossing.moves() == 0 and crossing.is_tied()

  expect throw_from(edit crossing, 1, straight_up) and not crossing.is_tied()
  wait_seconds(edit crossing, 1.0)
  expect crossing.pick_up(0, :pack_on(0))
  expect crossing.herd.leader_x() > 30.0 and crossing.moves() == 2 and not crossing.is_tied()
}

test "a save in which a tied herd has moved, or has paid for a pickup, isn't resumed" {
  trail = by_hand(:meadow)
  saved = Crossing(trail).save()
  expect Crossing.resume(trail, saved) is some(resumed) and resumed.is_tied()
  for damaged in [
    SavedCrossing { ..saved, pickups: 1 },
    SavedCrossing { ..saved, herd: SavedHerd { ..saved.herd, distance: 1 } },
  ] {
    expect Crossing.resume(trail, damaged) is none
  }
}

test "hand-packed, one press of Reload fetches each potato just once, however many are shed" {
  set_time_limit(2m)
  var crossing = Crossing(by_hand(each(Pass.all))), press = Reload.pressed()
  var picked_up = List<PotatoId>()
  loop {
    was_busy = crossing.hand is not none
    _ = press.step(edit crossing)
    if not press.is_fetching() { break }
    if not was_busy and crossing.hand is some(hand) { picked_up.push(hand.potato) }
    _ = crossing.step()
  }

  expect picked_up.sorted() == List.filled_by(41, id => id) and crossing.moves() == 0
}

test "a packing is restored exactly, but only into a fresh hand-packed crossing" {
  set_time_limit(2m)
  packed = ready_to_lob(:meadow)
  var fresh = Crossing(by_hand(:meadow))
  wait_seconds(edit fresh, 1.0)
  var begun = copy fresh, set_off = copy packed, ready = Crossing(Pass.meadow.trail())
  expect fresh.pack_as(packed.save()) and fresh.cargo == packed.cargo and fresh.herd == packed.herd

  expect begun.pick_up(0, :pack_on(0))
  expect throw_from(edit set_off, 0, straight_up)
  expect not begun.pack_as(packed.save())
  expect not set_off.pack_as(packed.save())
  expect not ready.pack_as(packed.save())

  // None of these is a packing, though each is a good save.
  for other in [Crossing(by_hand(:meadow)), begun, set_off] {
    expect Crossing.packed_as(by_hand(:meadow), other.save()) is none
  }
}
