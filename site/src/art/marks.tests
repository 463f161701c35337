import ../rules/herd { Herd }
import ../rules/passes { Pass }

// A made-up flight of two seconds, which goes straight up by one unit in each step.
fn chalked_top(seconds: F64) -> F64 {
  path = List.filled_by(240, step => xy(0.0, -1000.0 - F64(step)))
  var work = Embroidery()
  chalk(edit work, Forecast { path, herd: Herd(Pass.meadow.trail()), catcher: 0 }, seconds)
  work.bounds().top
}

test "the chalk runs out after its trail's allowance" {
  expect chalked_top(1.0).is_near(-1129.0, 3.0)
  expect chalked_top(4.0).is_near(-1248.0, 3.0)
}

test "only the catcher's bowl is filled in, and only if the chalk reaches it" {
  herd = Herd(Pass.meadow.trail())
  seconds = each(1.0, 4.0)
  var work = Embroidery()
  chalk(edit work, Forecast { path: List.filled(240, Vector {}), herd, catcher: 2 }, seconds)
  middles =
    work.layers.filter_map(layer => if layer is :felt(_, outline) { outline[8].x } else { none })
  expect if seconds < 2.0 { middles.is_empty() } else { middles == [-448.0] }
}
