// Three llamas, of which the middle one has the extra potato, number 40.
fn packed() -> Manifest {
  var manifest = Manifest([15, 5, 20])
  for potato in 0..40 {
    manifest.record(potato, :landed_on(if potato < 15 { 0 } else if potato < 20 { 1 } else { 2 }))
  }

  manifest.record(40, :landed_on(1))
  manifest
}

test "only the llama with the extra potato sits, and it halts the train" {
  manifest = packed()
  expect [0, 1, 2].map(llama => manifest.load(llama)) == [15, 6, 20]
  expect [0, 1, 2].map(llama => manifest.is_seated(llama)) == [false, true, false]
  expect manifest.is_all_loaded() and not manifest.may_walk()
}

test "the herd walks from the flick to the landing" {
  var manifest = packed()
  manifest.record(17, :flicked)
  expect manifest.may_walk()
  manifest.record(17, :landed_on(2))
  expect manifest.first_seated() == 2 and not manifest.may_walk()
}

test "a flick from the wrong pile gets nobody up" {
  var manifest = packed()
  manifest.record(0, :flicked)
  expect manifest.first_seated() == 1 and not manifest.may_walk()
}

test "a spilled potato holds everyone up, however it's tossed about" {
  var manifest = packed()
  for happening in [Happening.hit_ground, :fell, :flicked, :picked_up, :fell, :flicked] {
    manifest.record(40, happening)
    expect manifest.first_seated() is none and not manifest.may_walk()
  }
}
