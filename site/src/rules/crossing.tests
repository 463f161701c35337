import ./samples { level_trail, loads, wait_seconds }

test "a crossing starts with every llama at its limit, and one potato on the ground" {
  var crossing = Crossing(level_trail())
  wait_seconds(edit crossing, 2.0)
  expect loads(crossing) == [10, 12, 8, 10] and crossing.cargo.manifest.places[40] == :spilled
  expect crossing.cargo.potatoes.all(potato => potato.velocity.length() < 1.0)
  expect crossing.herd.leader_x() == 0.0
}
