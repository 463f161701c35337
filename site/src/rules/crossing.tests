import ./passes { Pass }
import ./reload { Reload }
import ./samples { level_trail, loads, wait_seconds, with_extra_on }
import ./vector { xy }

test "a crossing starts with every llama at its limit, and one potato on the ground" {
  var crossing = Crossing(level_trail())
  wait_seconds(edit crossing, 2.0)
  expect loads(crossing) == [10, 12, 8, 10] and crossing.cargo.manifest.places[40] == :spilled
  expect crossing.cargo.potatoes.all(potato => potato.velocity.length() < 1.0)
  expect crossing.herd.leader_x() == 0.0
}

test "whichever llama is given the extra potato sits" {
  llama = each(0..4)
  crossing = with_extra_on(llama)
  expect crossing.hand is none and crossing.cargo.manifest.is_all_loaded()
  for number, other in crossing.herd.llamas {
    expect other.crouch == if number == llama { 1.0 } else { 0.0 }
  }
}

test "holding the extra potato gets a llama up, but nobody walks, even while it's dropping" {
  var crossing = with_extra_on(0)
  expect crossing.pick_up(40, :hold_at(xy(200.0, -550.0)))
  wait_seconds(edit crossing, 2.0)
  expect crossing.herd.llamas[0].crouch < 0.01
  crossing.guide_hand(:drop_at(xy(200.0, -550.0)))
  wait_seconds(edit crossing, 2.0)
  expect crossing.cargo.manifest.places[40] == :spilled and crossing.herd.leader_x() == 0.0
}

test "a potato that's let go inside a pile is set on top of it" {
  var crossing = Crossing(level_trail())
  expect crossing.pick_up(40, :drop_at(xy(-224.0, -150.0)))
  wait_seconds(edit crossing, 0.3)
  expect loads(crossing) == [10, 13, 8, 10] and crossing.cargo.potatoes[40].position.y < -240.0
}

test "a pile slumps when its bottom potato is pulled out, and two llamas can sit at once" {
  var crossing = with_extra_on(1)
  height = crossing.cargo.pile(0)[1..].sum(id => crossing.cargo.potatoes[id].position.y)
  expect crossing.pick_up(0, :pack_on(2))
  wait_seconds(edit crossing, 2.0)
  expect loads(crossing) == [9, 13, 9, 10]
  expect crossing.herd.llamas.map(llama => llama.crouch) == [0.0, 1.0, 1.0, 0.0]
  expect crossing.cargo.pile(0).sum(id => crossing.cargo.potatoes[id].position.y) > height + 10.0
}

test "a hand holds one potato at a time" {
  var crossing = Crossing(level_trail())
  expect crossing.pick_up(40, :hold_at(xy(0.0, -400.0)))
  expect not crossing.pick_up(0, :pack_on(1))
  expect crossing.hand?.potato == 40 and crossing.cargo.manifest.places[0] == :on(0)
}

test "a spilled potato is reloaded where there's room, however far off that is" {
  var crossing = Crossing(level_trail())
  expect crossing.pick_up(crossing.cargo.top_of_pile(3) else 0, :drop_at(xy(-800.0, 0.0)))
  wait_seconds(edit crossing, 1.0)
  expect crossing.reload(40)
  wait_seconds(edit crossing, 2.0)
  expect crossing.cargo.manifest.places[40] == :on(3)
}

type Givers = List<u8> where it.size <= 6

test "reloading fills every basket, whatever has spilled, and at any frame rate" (
  pass: Pass,
  givers: Givers,
  slowness: u8,
) {
  set_time_limit(5m)
  var crossing = Crossing(pass.trail())
  for i, giver in givers {
    potato = crossing.cargo.top_of_pile(Int(giver) % crossing.herd.llamas.size) else continue
    _ = crossing.pick_up(potato, :drop_at(xy(240.0 + 50.0 * F64(i), 1000.0)))
    wait_seconds(edit crossing, 0.7)
  }

  var press = Reload.pressed()
  loop {
    _ = press.step(edit crossing)
    if not press.is_fetching() { break }
    for _ in 0..=slowness % 4 { _ = crossing.step() }
  }

  // This stops before the bump, which may knock something off.
  while crossing.cargo.manifest.places.has(:handled) { _ = crossing.step() }

  expect crossing.cargo.manifest.first_with_room() is none
}
