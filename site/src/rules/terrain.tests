import ./vector { xy }

fn gorge() -> Terrain {
  Terrain { waypoints: [xy(0.0, 0.0)], bridges: [Bridge { from: 100.0, to: 900.0 }] }
}

test "the path passes through its waypoints, and is level beyond them" {
  hill = Terrain { waypoints: [xy(0.0, 10.0), xy(400.0, -90.0)] }
  expect [-50.0, 0.0, 200.0, 400.0, 999.0].map(x => hill.ground_y(x))
    == [10.0, 10.0, -40.0, -90.0, -90.0]
  expect hill.climb(200.0).is_near(0.375, 0.001)
}

test "a bridge meets the land at both ends" {
  expect gorge().ground_y(100.01).abs() < 0.1 and gorge().ground_y(899.99).abs() < 0.1
}

test "sitting near the start of a bridge tilts it, and eases the climb out" {
  var terrain = gorge()
  expect terrain.ground_y(740.0).is_near(78.0, 0.01) and terrain.climb(860.0) > 0.6
  for _ in 0..400 { terrain.weigh_down([340.0], 0.01) }

  expect terrain.ground_y(340.0).is_near(78.0, 0.01) and terrain.climb(860.0) < 0.2
}

test "sitting on the bank leaves the bridge alone" {
  var terrain = gorge()
  terrain.weigh_down([90.0], 0.1)
  expect terrain == gorge()
}
