// Things that stand along the trail.
import ../rules/vector { Vector, xy }
import ./curves { bow, closed, divided, oval, placed, points, rounded }
import ./dye { Dye, bark, cochineal, cream, leaf, marigold, rose, straw, teal }
import ./embroidery { Embroidery }
import ./obstacles { limb_height }

fn applique(edit work: Embroidery, dye: Dye, outline: [Vector], angle: F64) {
  work.felt(dye.darker(0.1), outline)
  work.fill(dye, 3.4, outline, angle)
  work.line(:stem, dye.darker(0.3), 2.2, closed(outline), pitch: 8.0)
}

// A pepper tree, whose limb reaches back over `root`, where a branch hangs from it.
pub fn tree(edit work: Embroidery, root: Vector) {
  trunk = points(
    "128,30 144,-40 148,-290 120,-380 -20,-432 -20,-450 130,-408 160,-440 184,-430 176,-290 182,-40 200,30"
  )
  applique(edit work, bark.lighter(0.08), placed(trunk, root), 1.5)
  for i, clump in points("235,-8 160,-52 60,-50 -40,-24 190,4 100,-12 10,-12") {
    crown = oval(root + clump - xy(0.0, limb_height + 12.0), 62.0, 30.0)
    green = leaf.darker(0.36 - 0.06 * F64(i))
    work.felt(green.darker(0.15), crown)
    for (dye, size, spacing) in [
      (green, 10.0, 9.0),
      (green.lighter(0.2), 7.0, 20.0),
      (cochineal, 5.5, 44.0),
    ] {
      places = work.scatter(crown, spacing)
      work.knots(dye, size, places)
    }
  }
}

pub fn cactus(edit work: Embroidery, dye: Dye, root: Vector) {
  size = work.between(0.6, 0.95)
  outline = points(
    "-8,8 -8,-24 -27,-26 -27,-60 -16,-60 -16,-37 -8,-37 -9,-84 9,-84 8,-48 16,-48 16,-68 27,-68 27,-37 8,-35 8,8"
  )
  applique(edit work, dye, placed(rounded(outline), root, scale: size), 1.57)
  work.burst(rose, 2.6, root - xy(0.0, 84.0 * size), 0.0, 4.0, 6)
}

pub fn sapling(edit work: Embroidery, dye: Dye, root: Vector) {
  top = root - xy(0.0, work.between(50.0, 85.0))
  work.line(:fern, dye, 4.5, [top, root - xy(0.0, 10.0)], pitch: 15.0)
  work.line(:back, bark, 3.0, [top, root], pitch: 15.0)
}

pub fn cottage(edit work: Embroidery, door: Dye, root: Vector) {
  applique(edit work, cream.darker(0.04), placed(points("-32,4 -32,-36 32,-36 32,4"), root), 0.0)
  applique(
    edit work,
    straw.darker(0.08),
    placed(points("-41,-34 -24,-64 24,-64 41,-34"), root),
    1.57,
  )
  applique(edit work, door, placed(points("-17,4 -15,-23 -3,-23 -1,4"), root), 1.57)
  applique(edit work, marigold, placed(points("10,-13 10,-24 21,-24 21,-13"), root), 1.57)
}

// Bunting marks the end of the trail.
pub fn finish(edit work: Embroidery, left: Vector, right: Vector) {
  up = xy(0.0, -370.0)
  cord = bow(left + up, left.toward(right, 0.5) + up + xy(0.0, 50.0), right + up)
  corners = divided(cord, 36.0)
  for i in 1..corners.size {
    point = corners[i - 1].toward(corners[i], 0.5) + xy(0.0, 38.0)
    applique(
      edit work,
      [cochineal, marigold, teal, rose][i % 4],
      [corners[i - 1], corners[i], point],
      1.57,
    )
  }

  work.line(:stem, cream, 3.0, cord)
  for foot in [left, right] {
    work.line(:rope, bark, 5.0, [foot + xy(0.0, 10.0), foot + up], pitch: 7.0)
    work.burst(marigold, 3.4, foot + up, 0.0, 10.0, 10)
  }
}
