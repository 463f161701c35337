import ../rules/march { Snag }

test "a branch is pushed only by the llama that has reached it, until that one ducks" {
  var march = March(90_000, [Snag { llama: 2, branch: 1, at: 5000 }])
  march.stride(9000)
  expect push_on(0, march) == 0.0 and push_on(1, march) == 40.0
  march.duck(2)
  expect push_on(1, march) == 0.0
}
