// Hand-packed, the shape of a pile decides the catch.
import ./blunders { expect_to_muddle_across }
import ./crossing { Crossing }
import ./drover
import ./packer { Shape, ready_to_lob, showpiece }
import ./passes { Pass, Route }
import ./samples { top_potato, wait_seconds }
import ./vector { Vector, xy }

// The highest lob of the leader's top potato that comes down `across` from the middle of the second
// llama's basket.
fn aim_at(start: Crossing, across: F64) -> Vector {
  var aim = xy(0.0, -400.0)
  for _ in 0..5 {
    var crossing = copy start
    expect crossing.throw(top_potato(start, 0), aim)
    aim.x += (across - flies_to(edit crossing)) / 2.0
  }

  aim
}

// Follows the latest lob down to the height of the second llama's load, and says how far across.
fn flies_to(edit crossing: Crossing) -> F64 {
  wait_seconds(edit crossing, 1.5)
  loop {
    offset = crossing.cargo.potatoes[crossing.arcs[0].potato].position
      - crossing.herd.llamas[1].top_of_load()
    if offset.y > -45.0 { return offset.x }
    _ = crossing.step()
  }
}

// The rim is 126 across, so its middle two thirds reach 42 each way.
fn catches_of_eleven(start: Crossing) -> Int {
  (back, front) = (aim_at(start, -42.0), aim_at(start, 42.0))
  var caught = 0
  for i in 0..=10 {
    var crossing = copy start
    potato = top_potato(start, 0)
    expect crossing.throw(potato, back.toward(front, F64(i) / 10.0))
    expect flies_to(edit crossing).is_near(8.4 * F64(i) - 42.0, 2.0)
    wait_seconds(edit crossing, 4.0)
    manifest = crossing.cargo.manifest
    if manifest.is_all_loaded() and manifest.places[potato] == :on(1) { caught += 1 }
  }

  caught
}

test "a cup catches at least nine of eleven high lobs, and a mound five at most" {
  set_time_limit(5m)
  (pass, shape) = (each(Pass.meadow, Pass.summit), each(Shape.all))
  start = ready_to_lob(pass, second: showpiece(pass, shape))
  manifest = start.cargo.manifest
  expect manifest.is_all_loaded() and manifest.room(0) == -1 and manifest.first_with_room() is none
  expect start.cargo.potatoes.all(potato => potato.velocity.length() < 1.0)
  caught = catches_of_eleven(start)
  expect if shape == :cup { caught >= 9 } else { caught <= 5 }
}

test "careful packing makes par on every trail" {
  set_time_limit(5m)
  route = Route { pass: each(Pass.all), way: :hand_packed }
  start = ready_to_lob(route.pass)
  expect [400.0, 320.0, 360.0, 350.0].any(height => {
    var crossing = copy start
    drover.play(edit crossing, height)
    crossing.is_finished() and crossing.moves() <= route.par()
  })
}

test "every trail can be finished hand-packed, with no care taken and blunders all the way" {
  set_time_limit(10m)
  expect_to_muddle_across(each(Pass.all), 0, way: :hand_packed)
}
