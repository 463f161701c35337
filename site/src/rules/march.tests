fn past_one_branch() -> March {
  March(90_000, [Snag { llama: 0, branch: 0, at: 5000 }, Snag { llama: 2, branch: 0, at: 45_000 }])
}

test "the herd stops where the branch will bend no further, until the right llama sits" {
  var march = past_one_branch()
  march.stride(50_000)
  expect march.distance == 16_000 and march.holdup()?.llama == 0
  march.duck(1)
  march.stride(100)
  expect march.distance == 16_000
  march.duck(0)
  march.stride(100)
  expect march.distance == 16_100 and march.holdup() is none
}

test "sitting counts as soon as the head touches the branch, and no sooner" {
  var march = past_one_branch()
  march.stride(4999)
  march.duck(0)
  expect march.snags.size == 2 and march.touching().is_empty()
  march.stride(1)
  expect march.touching().size == 1
  march.duck(0)
  expect march.snags.map(snag => snag.llama) == [2]
}

test "the herd stops at the end of the trail" {
  var march = March(1000, [])
  march.stride(999)
  expect not march.has_arrived()
  march.stride(999)
  expect march.has_arrived() and march.distance == 1000
}
