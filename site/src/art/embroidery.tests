import ./curves { oval, points }

fn stitches_of(work: Embroidery) -> List<Stitch> {
  [:thread(_, _, stitches)] = work.layers else panic("there should be one layer of thread")
  stitches
}

test "a running stitch leaves gaps as long as its stitches" {
  var work = Embroidery()
  work.running(dye.cream, 2.0, points("0,0 40,0"), pitch: 20.0)
  expect stitches_of(work).map(stitch => (stitch.from.x, stitch.to.x))
    == [(0.0, 10.0), (20.0, 30.0)]
}

test "a fill covers its outline and stays inside it, at any angle" (angle: i8) {
  var work = Embroidery()
  work.fill(dye.cream, 2.0, oval(xy(100.0, 0.0), 50.0, 50.0), F64(angle), spread: 1.0)
  stitches = stitches_of(work)
  expect stitches.all(stitch => stitch.to.distance_to(xy(100.0, 0.0)) < 51.0)
  expect 2.0 * stitches.sum(stitch => stitch.from.distance_to(stitch.to)) > 0.9 * 7854.0
}
