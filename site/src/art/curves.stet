// Lines and outlines for the needle to follow. Each is a list of points.
import math { tau }
import ../rules/vector { Vector, xy }

pub data Bounds { left: F64, top: F64, right: F64, bottom: F64 }

pub fn Bounds.around(points: [Vector]) -> Bounds {
  (xs, ys) = (points.map(point => point.x), points.map(point => point.y))
  Bounds {
    left: xs.min() else 0.0,
    top: ys.min() else 0.0,
    right: xs.max() else 0.0,
    bottom: ys.max() else 0.0,
  }
}

pub fn Bounds.width(self) -> F64 { @right - @left }
pub fn Bounds.height(self) -> F64 { @bottom - @top }

pub fn Bounds.padded(self, by: F64) -> Bounds {
  Bounds { left: @left - by, top: @top - by, right: @right + by, bottom: @bottom + by }
}

pub fn Bounds.has(self, point: Vector) -> Bool {
  @left <= point.x <= @right and @top <= point.y <= @bottom
}

// Reads points that are written as in "0,0 10,-5".
pub fn points(text: Str) -> List<Vector> {
  text.words().list().map(word => read_point(word) else panic("a point is written as x,y"))
}

fn read_point(word: Str) -> Vector? {
  (x, y) = word.cut(',')
  xy(try x.to_float(), try (try y).to_float())
}

pub fn placed(line: [Vector], at: Vector, scale: F64 = 1.0) -> List<Vector> {
  line.map(point => at + point * scale)
}

pub fn closed(outline: [Vector]) -> List<Vector> { outline + outline[..1] }

pub fn oval(center: Vector, across: F64, down: F64) -> List<Vector> {
  List.filled_by(32, i => {
    angle = tau * F64(i) / 32.0
    center + xy(across * angle.cos(), down * angle.sin())
  })
}

// The graph of `y_at` between two values of x.
pub fn graph(from: F64, to: F64, y_at: fn(F64) -> F64) -> List<Vector> {
  count = ((to - from) / 12.0).to_int_clamped(1, 10_000)
  List.filled_by(count + 1, i => {
    x = from + (to - from) * F64(i) / F64(count)
    xy(x, y_at(x))
  })
}

// A curve from one point to another, which is pulled toward a third.
pub fn bow(from: Vector, pull: Vector, to: Vector) -> List<Vector> {
  List.filled_by(17, i => {
    share = F64(i) / 16.0
    from.toward(pull, share).toward(pull.toward(to, share), share)
  })
}

// Rounds an outline by cutting off its corners, twice over.
pub fn rounded(outline: [Vector]) -> List<Vector> { cut_corners(cut_corners(outline)) }

fn cut_corners(outline: [Vector]) -> List<Vector> {
  var cut = List<Vector>()
  for i, point in outline {
    next = outline[(i + 1) % outline.size]
    cut.extend([point.toward(next, 0.25), point.toward(next, 0.75)])
  }

  cut
}

// Points at every `spacing` along a line, from its start.
pub fn spaced(line: [Vector], spacing: F64) -> List<Vector> {
  var found = List<Vector>(), ahead = 0.0
  for i in 1..line.size {
    length = line[i - 1].distance_to(line[i])
    if length == 0.0 { continue }
    while ahead <= length + 0.001 {
      found.push(line[i - 1].toward(line[i], ahead / length))
      ahead += spacing
    }

    ahead -= length
  }

  found
}

// Like `spaced`, but the spacing is stretched so that the last point is at the line's end.
pub fn divided(line: [Vector], spacing: F64) -> List<Vector> {
  var length = 0.0
  for i in 1..line.size { length += line[i - 1].distance_to(line[i]) }

  spaced(line, max(length / max((length / spacing).round(), 1.0), 0.1))
}

expect spaced(points("0,0 6,0 6,5"), 4.0) == points("0,0 4,0 6,2")
expect divided(points("0,0 10,0"), 4.5) == points("0,0 5,0 10,0")
