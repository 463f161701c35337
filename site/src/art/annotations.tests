import ../rules/herd { Herd }
import ../rules/passes { Pass }

// A made-up flight of two seconds, which goes straight up by one unit in each step.
fn chalked_top(seconds: F64) -> F64 {
  path = List.filled_by(240, step => xy(0.0, -1000.0 - F64(step)))
  var work = Embroidery()
  chalk(edit work, Forecast { path, herd: Herd(Pass.meadow.trail()), catcher: 0 }, seconds)
  work.bounds().top
}

test "the chalk runs out after its trail's allowance" {
  expect chalked_top(1.0).is_near(-1129.0, 3.0)
  expect chalked_top(4.0).is_near(-1248.0, 3.0)
}

test "only the catcher's bowl is filled in, and only if the chalk reaches it" {
  herd = Herd(Pass.meadow.trail())
  seconds = each(1.0, 4.0)
  var work = Embroidery()
  chalk(edit work, Forecast { path: List.filled(240, Vector {}), herd, catcher: 2 }, seconds)
  middles =
    work.layers.filter_map(layer => if layer is :felt(_, outline) { outline[8].x } else { none })
  expect if seconds < 2.0 { middles.is_empty() } else { middles == [-448.0] }
}

// A lob from the origin, which peaks at `peak` and comes down to 100 below where it began.
fn flight(peak: Vector) -> List<Vector> {
  List.filled_by(70, i => {
    time = F64(i) / 69.0 * (1.0 + (1.0 - 100.0 / peak.y).sqrt())
    xy(peak.x * time, peak.y * time * (2.0 - time))
  })
}

test "a lob straight up, or nearly, has gaps all the way up its stitches" {
  (across, height) = (each(0.0, 1.0, -1.5), F64(each(0..=350)) + 50.0)
  stitches = arc_stitches(flight(xy(across, -height)))
  is_thread = List.filled_by((height + 100.0).to_int_clamped(0, 500), depth => {
    y = F64(depth) - height
    stitches.any(stitch => min(stitch.from.y, stitch.to.y) <= y < max(stitch.from.y, stitch.to.y))
  })

  // A stitch and a gap are 11 each. Either may be longer at the peak, or where the lob began.
  for start in 0..is_thread.size - 45 {
    expect is_thread[start..start + 13].has(false) and is_thread[start..start + 45].has(true)
  }
}

test "a lob that comes down somewhere else keeps every stitch" {
  path = flight(xy(each(100.0, -100.0, 640.0), each(-50.0, -237.0, -400.0)))
  expect arc_stitches(path) == running_stitches(path, 22.0)
}
