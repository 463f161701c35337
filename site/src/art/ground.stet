// The land that the path runs over, with a woven band's patterns below it.
import ../rules/surroundings { Hems }
import ../rules/terrain { Bridge, Terrain }
import ../rules/vector { Vector, polar, xy }
import ./curves { bow, graph, placed, spaced }
import ./dye { Dye, cochineal, cream, marigold, rose, teal }
import ./embroidery { Embroidery, Repeat }
import ./palette { Palette }

// The cloth is worked this far above and below the path, which fills a tall screen.
const extent = 2600.0

// Each row has its depth below the top of the band, its stitch, its color and its pitch.
const band: List<(F64, Repeat, Dye, F64)> = [
  (0.0, :chain, cochineal, 11.0),
  (21.0, :diamonds, marigold, 30.0),
  (42.0, :chain, teal, 11.0),
  (60.0, :crosses, cream, 17.0),
  (80.0, :zigzag, rose, 22.0),
]

pub fn land(edit work: Embroidery, palette: Palette, terrain: Terrain, hems: Hems) {
  for bridge in terrain.bridges {
    gorge(edit work, palette, bridge, terrain.land_y(bridge.from))
  }

  starts = [hems.left - 20.0] + terrain.bridges.map(bridge => bridge.to)
  ends = terrain.bridges.map(bridge => bridge.from) + [hems.right + 20.0]
  for i, start in starts {
    bank(edit work, palette, graph(start, ends[i], x => terrain.land_y(x)))
  }
}

fn bank(edit work: Embroidery, palette: Palette, path: [Vector]) {
  for root in spaced(path[2..path.size - 2], 46.0) {
    place = work.near(root, 8.0) + xy(0.0, 8.0)
    if work.between(0.0, 1.0) < 0.22 {
      flower(edit work, palette, place)
    } else {
      tuft(edit work, palette, place)
    }
  }

  (left, right) = (path[0], path[path.size - 1])
  outline = [xy(left.x, extent)] + path + [xy(right.x, extent)]
  work.felt(palette.earth, outline)
  work.line(:blanket, palette.grass.darker(0.15), 3.0, outline, pitch: 13.0)
  work.line(:chain, palette.grass, 3.6, path, pitch: 11.0)
  for repeat in 0..5 {
    for (depth, stitch, dye, pitch) in band {
      row = placed(path, xy(0.0, 66.0 + 150.0 * F64(repeat) + depth))
      work.line(stitch, dye.mixed(palette.earth, 0.12), 3.2, row, pitch: pitch)
    }
  }
}

fn tuft(edit work: Embroidery, palette: Palette, root: Vector) {
  for angle in [-2.0, -1.6, -1.15] {
    tip = root + polar(work.between(18.0, 30.0), angle)
    work.straight(palette.grass.mixed(palette.earth, 0.4), 2.4, root, tip)
  }
}

fn flower(edit work: Embroidery, palette: Palette, root: Vector) {
  head = work.near(root + xy(0.0, -42.0), 9.0)
  petals = work.pick([cochineal, rose, cream])
  work.line(:fern, palette.grass.mixed(palette.earth, 0.6), 2.2, [root, head], pitch: 10.0)
  work.burst(petals, 4.2, head, 4.0, 9.0, 7)
  work.knots(marigold, 6.0, [head])
}

fn gorge(edit work: Embroidery, palette: Palette, bridge: Bridge, level: F64) {
  rock = palette.earth.darker(0.45)
  water = teal.mixed(palette.earth, 0.25)
  bed = [xy(bridge.to, extent), xy(bridge.from, extent)]
  far_side = graph(bridge.from, bridge.to, x => level + 14.0 + 8.0 * (x / 60.0).sin())
  work.felt(rock, far_side + bed)
  cliff = far_side + [xy(bridge.to, level + 110.0), xy(bridge.from, level + 110.0)]
  work.fill(rock.lighter(0.08), 2.8, cliff, 1.5, length: 26.0, spread: 4.0)
  ripple = graph(bridge.from, bridge.to, x => level + 96.0 + 5.0 * (x / 14.0).sin())
  work.felt(water, ripple + bed)
  for row in 0..40 {
    work.line(
      :stem,
      water.lighter(if row % 3 == 0 { 0.35 } else { 0.1 }),
      2.8,
      placed(ripple, xy(0.0, 15.0 * F64(row))),
    )
  }
}

// A strip of red binding, just outside where the rules stop a potato.
pub fn hems(edit work: Embroidery, ends: Hems) {
  for x in [ends.left - 40.0, ends.right + 40.0] {
    line = [xy(x, -extent), xy(x, extent)]
    (inner, outer) = (placed(line, xy(-24.0, 0.0)), placed(line, xy(24.0, 0.0)))
    work.felt(cochineal.darker(0.15), inner + outer.reversed())
    work.line(:diamonds, marigold, 3.2, line, pitch: 30.0)
    for edge in [inner, outer] { work.line(:rope, cream, 3.2, edge, pitch: 7.0) }
  }
}
