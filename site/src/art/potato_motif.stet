// A potato in satin stitch. Its outline is the shape that it really tumbles with.
import math { tau }
import ../rules/potato { Lump }
import ../rules/vector { Vector, polar }
import ./curves { closed, oval, placed }
import ./dye { Dye }
import ./embroidery { Embroidery }

const skins = [
  Dye(0xc8934e), Dye(0x7d4a78), Dye(0xa9693a), Dye(0xb9564c), Dye(0xd3a263), Dye(0xe0b45f),
  Dye(0xb98045),
]

// How far a line from the center goes before it leaves a lump.
fn extent(lump: Lump, direction: Vector) -> F64 {
  half_chord_squared = lump.radius.powi(2) - direction.cross(lump.center).powi(2)
  if half_chord_squared < 0.0 {
    0.0
  } else {
    direction.dot(lump.center) + half_chord_squared.sqrt()
  }
}

// The skin is drawn smoothly over the creases between the lumps.
fn outline_of(shape: [Lump]) -> List<Vector> {
  radii = List.filled_by(
    32,
    i => shape.map(lump => extent(lump, polar(1.0, tau * F64(i) / 32.0))).max() else 0.0,
  )
  List.filled_by(32, i => {
    between_neighbors = (radii[(i + 31) % 32] + radii[(i + 1) % 32]) / 2.0
    polar(max(radii[i], between_neighbors) - 0.6, tau * F64(i) / 32.0)
  })
}

pub fn of(number: Int, shape: [Lump]) -> Embroidery {
  skin = skins[number % skins.size]
  outline = outline_of(shape)
  var work = Embroidery(seed: number)
  work.felt(skin.darker(0.1), outline)
  work.fill(skin, 2.8, placed(outline, Vector {}, scale: 0.92), 1.1, length: 40.0)
  work.line(:stem, skin.darker(0.55), 1.8, closed(outline), pitch: 5.0)
  for lump in shape {
    eye = work.near(lump.center, 5.5)
    work.knots(skin.darker(0.6), 2.8, [eye])
  }

  work
}
