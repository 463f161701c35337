import ../rules/herd { Herd }
import ../rules/passes { Pass }

// A made-up flight of two seconds, which goes straight up by one unit in each step.
fn chalked_top(seconds: F64) -> F64 {
  path = List.filled_by(240, step => xy(0.0, -1000.0 - F64(step)))
  var work = Embroidery()
  chalk(edit work, Forecast { path, herd: Herd(Pass.meadow.trail()), catcher: 0 }, seconds)
  work.bounds().top
}

test "the chalk runs out after its trail's allowance" {
  expect chalked_top(1.0).is_near(-1129.0, 3.0)
  expect chalked_top(4.0).is_near(-1248.0, 3.0)
}
