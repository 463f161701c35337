// The part of a trail's embroidery that never moves.
import ../captions
import ../rules/passes { Pass }
import ../rules/surroundings { hems_of }
import ../rules/trail { Trail }
import ../rules/vector { Vector, xy }
import ./curves { divided }
import ./dye { Dye, cochineal, leaf, teal }
import ./embroidery { Embroidery }
import ./ground
import ./landmarks
import ./lettering
import ./palette
import ./sky

pub fn of(pass: Pass) -> Embroidery {
  (trail, colors) = (pass.trail(), palette.of(pass))
  (terrain, hems) = (trail.terrain, hems_of(trail))
  texts = captions.mottoes(pass)
  var work = Embroidery(seed: Int(pass))
  light = motto_place(trail, 0.5, texts.size) + xy(0.0, 130.0)
  if pass == :summit {
    sky.stars(edit work, colors.sun, terrain, hems)
    sky.moon(edit work, colors.sun, light)
  } else {
    sky.sun(edit work, colors.sun, light)
    clouds(edit work, trail)
  }

  sky.mountains(edit work, colors, terrain, hems)
  sky.foothills(edit work, colors.hills, terrain, hems)
  wayside(edit work, pass)
  ground.land(edit work, colors, terrain, hems)
  mottoes(edit work, colors.words, trail, texts)
  ground.hems(edit work, hems)
  work
}

fn wayside(edit work: Embroidery, pass: Pass) {
  trail = pass.trail()
  (terrain, hems) = (trail.terrain, hems_of(trail))
  green = leaf.mixed(palette.of(pass).earth, 0.35)
  for place in divided([xy(hems.left + 100.0, 0.0), xy(hems.right - 90.0, 0.0)], 170.0) {
    x = place.x + work.between(-40.0, 40.0)
    root = xy(x, sky.brow_y(terrain, x) + 14.0)
    if (pass == :meadow and x < -800.0) or (pass == :market_road and x > 2500.0) {
      door = work.pick([teal, cochineal])
      landmarks.cottage(edit work, door, root)
    } else if pass == :low_wood {
      landmarks.sapling(edit work, green, root)
    } else if pass != :summit and x > 150.0 and work.between(0.0, 1.0) < 0.4 {
      landmarks.cactus(edit work, green, root)
    }
  }

  for x in trail.branches { landmarks.tree(edit work, terrain.land_at(F64(x))) }

  end = F64(trail.length)
  landmarks.finish(edit work, terrain.land_at(end + 150.0), terrain.land_at(end + 370.0))
}

fn clouds(edit work: Embroidery, trail: Trail) {
  hems = hems_of(trail)
  for (height, spacing) in [(450.0, 640.0), (820.0, 560.0), (1080.0, 690.0), (1350.0, 610.0)] {
    for place in divided([xy(hems.left + 150.0, 0.0), xy(hems.right - 150.0, 0.0)], spacing) {
      center = work.near(xy(place.x, trail.terrain.land_y(place.x) - height), 24.0)
      sky.cloud(edit work, center)
    }
  }
}

// The first motto is over the herd as it sets out, and the last is over it as it arrives.
fn motto_place(trail: Trail, number: F64, count: Int) -> Vector {
  x = (hems_of(trail).left + 300.0) / 2.0 + F64(trail.length) * number / F64(count - 1)
  level = [-300.0, 0.0, 300.0].sum(offset => trail.terrain.land_y(x + offset)) / 3.0
  xy(x, level - 660.0)
}

fn mottoes(edit work: Embroidery, dye: Dye, trail: Trail, texts: [Str]) {
  for i, text in texts {
    top = motto_place(trail, F64(i), texts.size)
    for row, line in text.lines() {
      lettering.write(edit work, dye, line, top + xy(0.0, 54.0 * F64(row)), 5.4)
    }
  }
}
