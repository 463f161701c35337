// The parts that a llama is sewn together from. Each is worked around the point that it hangs by.
import ../rules/llama { Character, floor_half_width, rim_half_width }
import ../rules/vector { Vector, xy }
import ./curves { bow, closed, divided, oval, placed, points, rounded }
import ./dye { Dye, bark, cochineal, cream, marigold, rose, soot, straw, teal }
import ./embroidery { Embroidery }
import ./lettering

pub const bone_length = 36.0

pub data Coat { fleece: Dye, face: Dye, blanket: Dye }

pub table coat_of(character: Character) -> Coat {
  :agnes    => coat(0xfaf3e0, 0xfaf3e0, 0x1f7f86)
  :basil    => coat(0xb06a35, 0xd9a56e, 0x2f4f9e)
  :consuelo => coat(0x5d4238, 0xc9b096, 0xc9407f)
  :derek    => coat(0xa7a3a6, 0xdcd8d4, 0x3f7d36)
  :eulalia  => coat(0xe9c98f, 0xf5e3bb, 0x6f3f9c)
  :fausto   => coat(0x8c4a2f, 0xf0e2c6, 0xc2601c)
}

fn coat(fleece: u32, face: u32, blanket: u32) -> Coat {
  Coat { fleece: Dye(fleece), face: Dye(face), blanket: Dye(blanket) }
}

// Fleece is French knots, packed tight.
fn fleece(edit work: Embroidery, dye: Dye, outline: [Vector]) {
  work.felt(dye.darker(0.15), outline)
  work.knots(dye.darker(0.35), 10.0, divided(closed(outline), 6.5))
  for (shade, size, spacing) in [(dye, 7.5, 6.0), (dye.lighter(0.14), 6.0, 11.0)] {
    places = work.scatter(outline, spacing)
    work.knots(shade, size, places)
  }
}

fn satin(edit work: Embroidery, dye: Dye, outline: [Vector], angle: F64) {
  work.felt(dye, outline)
  work.fill(dye, 2.8, outline, angle, length: 40.0)
  work.line(:stem, dye.darker(0.5), 1.7, closed(outline), pitch: 5.0)
}

fn pompom(edit work: Embroidery, dye: Dye, center: Vector) {
  work.burst(dye, 2.8, center, 0.0, 5.0, 9)
}

pub fn body(character: Character) -> Embroidery {
  colors = coat_of(character)
  var work = Embroidery(seed: Int(character))
  fleece(edit work, colors.fleece, rounded(points("-66,-24 -84,-38 -98,-26 -94,-4 -82,-12 -68,-6")))
  fleece(
    edit work,
    colors.fleece,
    rounded(points("-78,-32 0,-31 84,-32 88,26 40,33 0,28 -40,33 -82,28")),
  )
  blanket = points("-50,-34 50,-34 47,18 -47,18")
  work.felt(colors.blanket, blanket)
  work.line(:zigzag, marigold, 2.2, points("-46,-26 46,-26"), pitch: 9.0)
  work.line(:chain, colors.blanket.lighter(0.35), 2.2, closed(blanket), pitch: 7.0)
  for i, knot in divided(points("-43,21 43,21"), 14.0) {
    for splay in [-3.0, 3.0, 0.0] {
      work.straight([rose, marigold, cream][i % 3], 2.6, knot, knot + xy(splay, 11.0))
    }
  }

  work
}

// The count that's stitched on the blanket, which turns red on white when it's too many.
pub fn tally(load: Int, limit: Int) -> Embroidery {
  var work = Embroidery()
  if load > limit { work.felt(cream, points("-45,-19 45,-19 44,14 -44,14")) }
  lettering.write(
    edit work,
    if load > limit { cochineal } else { cream },
    "{load}/{limit}",
    xy(0.0, -14.5),
    3.4,
  )
  work
}

pub fn name(character: Character) -> Embroidery {
  var work = Embroidery()
  lettering.write(edit work, cream, character.title, Vector {}, 2.7)
  work
}

pub fn neck(character: Character) -> Embroidery {
  (colors, top) = (coat_of(character), character.neck())
  var work = Embroidery(seed: Int(character))
  fleece(edit work, colors.fleece, [
    xy(-12.0, -14.0),
    top + xy(-10.0, 0.0),
    top + xy(9.0, 0.0),
    xy(17.0, 0.0),
    xy(6.0, 14.0),
  ])
  for (drop, dye) in [(46.0, colors.blanket), (52.0, marigold), (58.0, colors.blanket)] {
    middle = top - top.direction() * drop
    work.line(:rope, dye, 3.4, [middle + xy(-16.0, -2.0), middle + xy(17.0, 2.0)], pitch: 4.5)
  }

  work
}

// A leg is two of these, end to end.
pub fn bone(character: Character, has_foot: Bool) -> Embroidery {
  dye = coat_of(character).fleece
  var work = Embroidery()
  if has_foot {
    satin(edit work, dye, points("-5,-4 5,-4 4,34 -4,34"), 0.3)
    for y in [32.0, 35.5] { work.straight(soot, 4.2, xy(-3.5, y), xy(y - 28.0, y)) }
  } else {
    fleece(edit work, dye, points("-9,-4 9,-4 3,35 -3,35"))
  }

  work
}

fn ear(edit work: Embroidery, colors: Coat, root: Vector, facing: F64, tassel: Dye) {
  outline = rounded(points("-5,4 -7,-14 -4,-30 6,-41 3,-20 6,4"))
    .map(point => root + xy(point.x * facing, point.y))
  satin(edit work, colors.fleece, outline, 0.3)
  pompom(edit work, tassel, root + xy(-8.0 * facing, -19.0))
}

// The lid is always exactly half shut.
fn eye(edit work: Embroidery, center: Vector) {
  work.felt(cream.lighter(1.0), placed(points("-6,-1 6,-1 5,3 2,5 -2,5 -5,3"), center))
  work.felt(soot, placed(points("-3,-1 3,-1 3,2 1,4 -1,4 -3,2"), center))
  work.straight(soot, 2.2, center + xy(-6.5, -1.5), center + xy(6.5, -1.5))
}

pub fn face_in_profile(character: Character) -> Embroidery {
  colors = coat_of(character)
  var work = Embroidery()
  ear(edit work, colors, xy(2.0, -14.0), 1.0, marigold)
  ear(edit work, colors, xy(-9.0, -13.0), 1.0, rose)
  satin(
    edit work,
    colors.face,
    rounded(points("-18,-18 12,-19 20,-6 39,-4 40,17 14,20 -16,19")),
    0.15,
  )
  fleece(edit work, colors.fleece, oval(xy(-3.0, -17.0), 11.0, 3.0))
  eye(edit work, xy(7.0, -3.0))
  work.straight(soot, 2.4, xy(31.0, 1.0), xy(35.0, 4.0))
  work.straight(soot, 1.8, xy(23.0, 12.0), xy(37.0, 11.5))
  work
}

pub fn face_toward_you(character: Character) -> Embroidery {
  colors = coat_of(character)
  var work = Embroidery()
  ear(edit work, colors, xy(-14.0, -15.0), 1.0, rose)
  ear(edit work, colors, xy(14.0, -15.0), -1.0, marigold)
  satin(edit work, colors.face, rounded(points("-21,-21 21,-21 25,6 12,28 -12,28 -25,6")), 1.57)
  work.felt(colors.face.lighter(0.45), oval(xy(0.0, 15.0), 11.0, 10.0))
  fleece(edit work, colors.fleece, oval(xy(0.0, -19.0), 12.0, 3.0))
  for side in [-1.0, 1.0] {
    eye(edit work, xy(11.5 * side, -3.0))
    work.straight(soot, 2.2, xy(4.5 * side, 9.0), xy(0.0, 13.0))
  }

  work.straight(soot, 1.6, xy(0.0, 13.0), xy(0.0, 19.0))
  work.straight(soot, 1.8, xy(-6.0, 19.5), xy(6.0, 19.5))
  work
}

// The net goes behind the potatoes, and the frame in front.
pub fn net(stake_height: F64) -> Embroidery {
  var work = Embroidery()
  for angle in [0.8, -0.8] {
    work.fill(
      straw.darker(0.25),
      1.6,
      basket_outline(stake_height),
      angle,
      length: 300.0,
      spread: 9.0,
    )
  }

  work
}

pub fn frame(character: Character, stake_height: F64) -> Embroidery {
  corners = basket_outline(stake_height)
  var work = Embroidery()
  for i in 1..corners.size {
    work.line(:back, bark, 6.5, corners[i - 1..=i], pitch: 20.0)
    work.line(:rope, straw, 2.2, corners[i - 1..=i], pitch: 6.0)
  }

  for tip in [corners[0], corners[3]] {
    pompom(edit work, coat_of(character).blanket.lighter(0.15), tip)
  }

  work
}

pub fn basket_outline(stake_height: F64) -> List<Vector> {
  [
    xy(-rim_half_width, -stake_height),
    xy(-floor_half_width, 0.0),
    xy(floor_half_width, 0.0),
    xy(rim_half_width, -stake_height),
  ]
}
