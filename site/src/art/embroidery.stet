// A piece of embroidery, as plain data, and the stitches that it can be worked in.
import math { tau }
import random { Rng }
import ../rules/vector { Vector, polar, xy }
import ./curves { Bounds, divided, spaced }
import ./dye { Dye }

// No stitch in the scenery is longer than this, so one that starts further than this from an area
// can't show in it.
pub const longest_stitch = 60.0

pub data Stitch { from: Vector, to: Vector }

pub type Layer =
  | felt(dye: Dye, outline: List<Vector>)
  | thread(dye: Dye, width: F64, stitches: List<Stitch>)

// The random numbers make the work as uneven as a hand's, and in the same way every time.
pub type Embroidery { pub readonly layers: List<Layer>, rng: Rng }

pub fn Embroidery.new(seed: Int = 0) -> Embroidery {
  Embroidery { layers: [], rng: random.new(seed) }
}

pub fn Embroidery.between(edit self, low: F64, high: F64) -> F64 {
  low + (high - low) * @rng.float()
}

pub fn Embroidery.near(edit self, point: Vector, within: F64) -> Vector {
  point + xy(@between(-within, within), @between(-within, within))
}

pub fn Embroidery.pick(edit self, dyes: [Dye]) -> Dye { dyes[@rng.below(dyes.size)] }

pub fn Embroidery.bounds(self) -> Bounds {
  var all = List<Vector>()
  for layer in @layers {
    match layer {
      :felt(_, outline) => all.extend(outline)
      :thread(_, _, stitches) => for stitch in stitches { all.extend([stitch.from, stitch.to]) }
    }
  }

  Bounds.around(all).padded(10.0)
}

pub fn Embroidery.felt(edit self, dye: Dye, take outline: List<Vector>) {
  @layers.push(:felt(dye, outline))
}

pub fn Embroidery.sew(edit self, dye: Dye, width: F64, take stitches: List<Stitch>) {
  @layers.push(:thread(dye, width, stitches))
}

pub fn Embroidery.straight(edit self, dye: Dye, width: F64, from: Vector, to: Vector) {
  @sew(dye, width, [Stitch { from, to }])
}

pub fn Embroidery.knots(edit self, dye: Dye, size: F64, places: [Vector]) {
  var stitches = List<Stitch>()
  for place in places {
    stitches.push(Stitch { from: place, to: @near(place, size * 0.2) })
  }

  @sew(dye, size, stitches)
}

// The stitches stay where they are as the line grows, since they're measured from its start.
pub fn running_stitches(line: [Vector], pitch: F64) -> List<Stitch> {
  holes = spaced(line, pitch / 2.0)
  List.filled_by(holes.size / 2, i => Stitch { from: holes[2 * i], to: holes[2 * i + 1] })
}

pub fn Embroidery.running(edit self, dye: Dye, width: F64, line: [Vector], pitch: F64 = 18.0) {
  @sew(dye, width, running_stitches(line, pitch))
}

// Each stitch of a repeat is a pair of points. Along the line, x runs from 0 to 1, and y is across
// it.
pub table Repeat | pattern: Str {
  back           | "0.08,0 0.92,0"
  stem           | "-0.3,-0.12 1.2,0.12"
  rope           | "0,-0.5 1.1,0.5"
  chain          | "0,0 1.15,-0.26 0,0 1.15,0.26"
  blanket        | "0,0 1,0 0,0 0,0.9"
  zigzag         | "0,0.3 0.5,-0.3 0.5,-0.3 1,0.3"
  crosses        | "0.2,-0.3 0.8,0.3 0.2,0.3 0.8,-0.3"
  diamonds       | "0,0 0.5,-0.4 0.5,-0.4 1,0 1,0 0.5,0.4 0.5,0.4 0,0"
  fern           | "0,0 1,0 0,0 1,-0.75 0,0 1,0.75"
}

// Works a repeat along a line, about once in every `pitch`.
pub fn Embroidery.line(
  edit self,
  repeat: Repeat,
  dye: Dye,
  width: F64,
  line: [Vector],
  pitch: F64 = 10.0,
) {
  pattern = curves.points(repeat.pattern)
  holes = divided(line, pitch)
  var stitches = List<Stitch>()
  for i in 1..holes.size {
    along = holes[i] - holes[i - 1]
    ends = pattern.map(end => holes[i - 1] + along * end.x + along.perpendicular() * end.y)
    for pair in ends.chunks(2) {
      stitches.push(Stitch { from: @near(pair[0], 0.4), to: @near(pair[1], 0.4) })
    }
  }

  @sew(dye, width, stitches)
}

// Fills an outline with rows of long and short stitches, which lie at `angle`. With a `spread` of
// more than 1, the cloth shows between them.
pub fn Embroidery.fill(
  edit self,
  dye: Dye,
  width: F64,
  outline: [Vector],
  angle: F64,
  length: F64 = 22.0,
  spread: F64 = 0.9,
) {
  turned = outline.map(point => point.rotated(-angle))
  bounds = Bounds.around(turned)
  var stitches = List<Stitch>(), y = bounds.top + width / 2.0
  while y < bounds.bottom {
    for span in crossings(turned, y).chunks(2) {
      var x = span[0], reach = length * @between(0.35, 1.2)
      while x < span[1] {
        end = if x + reach > span[1] - width { span[1] } else { x + reach }
        (from, to) = (@near(xy(x, y), width * 0.15), @near(xy(end, y), width * 0.15))
        stitches.push(Stitch { from: from.rotated(angle), to: to.rotated(angle) })
        x = end + width * spread * 0.8
        reach = length * @between(0.8, 1.2)
      }
    }

    y += width * spread
  }

  @sew(dye, width, stitches)
}

// Where a level line goes into and out of an outline, from left to right.
fn crossings(outline: [Vector], y: F64) -> List<F64> {
  var xs = List<F64>()
  for i, a in outline {
    b = outline[(i + 1) % outline.size]
    if (a.y <= y) != (b.y <= y) { xs.push(a.x + (b.x - a.x) * (y - a.y) / (b.y - a.y)) }
  }

  xs.sorted_by(x => x.ordered_bits())
}

// Points that cover an outline, about `spacing` apart.
pub fn Embroidery.scatter(edit self, outline: [Vector], spacing: F64) -> List<Vector> {
  bounds = Bounds.around(outline)
  var places = List<Vector>(), y = bounds.top + spacing * 0.3
  while y < bounds.bottom {
    for span in crossings(outline, y).chunks(2) {
      for place in divided([xy(span[0], y), xy(span[1], y)], spacing) {
        places.push(@near(place, spacing * 0.3))
      }
    }

    y += spacing * 0.9
  }

  places
}

// Stitches that spread from a point, for a flower, a star or a pompom.
pub fn Embroidery.burst(
  edit self,
  dye: Dye,
  width: F64,
  center: Vector,
  inner: F64,
  outer: F64,
  rays: Size,
) {
  start = @between(0.0, tau)
  @sew(dye, width, List.filled_by(rays, i => {
    angle = start + tau * F64(i) / F64(rays)
    Stitch { from: center + polar(inner, angle), to: center + polar(outer, angle) }
  }))
}
