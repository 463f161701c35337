// Everything behind the path: the sun, the clouds and the mountains.
import ../rules/surroundings { Hems }
import ../rules/terrain { Terrain }
import ../rules/vector { Vector, polar, xy }
import ./curves { closed, graph, oval, placed, points, rounded }
import ./dye { Dye, cream }
import ./embroidery { Embroidery }
import ./palette { Palette }

fn spiral(center: Vector, radius: F64, pitch: F64) -> List<Vector> {
  steps = (radius / pitch * 31.0).to_int_clamped(1, 1000)
  List.filled_by(steps + 1, i => center + polar(radius * F64(i) / F64(steps), F64(i) * 0.2))
}

pub fn sun(edit work: Embroidery, dye: Dye, center: Vector) {
  work.felt(dye.darker(0.08), oval(center, 47.0, 47.0))
  work.line(:chain, dye, 2.8, spiral(center, 48.0, 7.5), pitch: 8.0)
  work.burst(dye, 4.0, center, 58.0, 86.0, 16)
  work.burst(dye.lighter(0.3), 3.0, center, 58.0, 70.0, 32)
}

pub fn moon(edit work: Embroidery, dye: Dye, center: Vector) {
  (top, bottom) = (center + xy(22.0, -54.0), center + xy(36.0, 46.0))
  crescent = curves.bow(top, center + xy(-105.0, 12.0), bottom)
    + curves.bow(bottom, center + xy(-40.0, 4.0), top)
  work.fill(dye, 3.2, crescent, 0.0, length: 40.0)
  work.line(:stem, dye.darker(0.15), 2.6, crescent)
}

pub fn stars(edit work: Embroidery, dye: Dye, terrain: Terrain, hems: Hems) {
  for _ in 0..330 {
    x = work.between(hems.left, hems.right)
    height = work.between(380.0, 1500.0)

    // The captions have a clear strip of sky to themselves.
    if 545.0 < height < 705.0 { continue }
    size = work.between(3.0, 10.0)
    work.burst(dye, 1.8, xy(x, terrain.land_y(x) - height), 1.0, size, 6)
  }
}

pub fn cloud(edit work: Embroidery, center: Vector) {
  size = work.between(0.75, 1.15)
  for (x, radius) in [(-58.0, 19.0), (56.0, 21.0), (24.0, 30.0), (-20.0, 36.0)] {
    middle = center + xy(x, -radius * 0.8) * size
    work.felt(cream, oval(middle, radius * size, radius * size))
    work.line(:stem, cream.lighter(0.8), 3.4, spiral(middle, radius * size, 6.5), pitch: 6.0)
  }
}

pub fn mountains(edit work: Embroidery, palette: Palette, terrain: Terrain, hems: Hems) {
  for (fade, tallest, step) in [(0.45, 500.0, 520.0), (0.0, 400.0, 430.0)] {
    for foot in curves.divided([xy(hems.left + 340.0, 0.0), xy(hems.right - 340.0, 0.0)], step) {
      height = tallest * work.between(0.72, 1.0)
      mountain(
        edit work,
        palette.peaks.mixed(palette.cloth, fade),
        xy(foot.x, terrain.land_y(foot.x)),
        height,
      )
    }
  }
}

// A crooked ridge runs down from the summit, between a sunny face and a shaded one.
fn mountain(edit work: Embroidery, dye: Dye, foot: Vector, height: F64) {
  summit = foot + xy(work.between(-60.0, 60.0), -height)
  west = crooked(edit work, summit, foot + xy(-350.0, 0.0), 13.0)
  east = crooked(edit work, summit, foot + xy(350.0, 0.0), 13.0)
  ridge = crooked(edit work, summit, foot + xy(50.0, 0.0), 24.0)
  for (edge, shade, angle) in [(west, dye.lighter(0.1), -0.9), (east, dye.darker(0.06), 0.9)] {
    face = edge + ridge.reversed()
    work.felt(shade, face)
    work.fill(shade.lighter(0.08), 2.6, face, angle, length: 24.0, spread: 4.2)
    snow = edge[..3] + [edge[1].toward(ridge[2], 0.45), edge[2].toward(ridge[2], 0.6), ridge[1]]
    work.fill(cream.mixed(shade, if angle < 0.0 { 0.05 } else { 0.3 }), 3.6, snow, angle * 1.25)
  }

  work.line(:stem, dye.darker(0.12), 3.0, west.reversed() + east)
}

fn crooked(edit work: Embroidery, from: Vector, to: Vector, wobble: F64) -> List<Vector> {
  var line: List<Vector> = [from]
  for i in 1..8 { line.push(work.near(from.toward(to, F64(i) / 8.0), wobble)) }

  line + [to]
}

pub fn brow_y(terrain: Terrain, x: F64) -> F64 {
  terrain.land_y(x) - 150.0 + 38.0 * (x / 210.0).sin() + 18.0 * (x / 87.0).sin()
}

// The foothills are terraced with rows of running stitch.
pub fn foothills(edit work: Embroidery, dye: Dye, terrain: Terrain, hems: Hems) {
  brow = graph(hems.left - 20.0, hems.right + 20.0, x => brow_y(terrain, x))
  work.felt(dye, brow + [xy(hems.right + 20.0, 600.0), xy(hems.left - 20.0, 600.0)])
  work.line(:blanket, dye.darker(0.18), 2.6, brow, pitch: 13.0)
  for row in 1..=11 {
    terrace = placed(brow[row % 2..], xy(0.0, 10.0 + 19.0 * F64(row)))
    work.running(
      if row % 2 == 0 { dye.lighter(0.22) } else { dye.darker(0.06) },
      2.6,
      terrace,
      pitch: 24.0,
    )
  }
}
