// The things that get in the herd's way, and that move: bridges, branches, the wind, and the
// rope that ties a hand-packed herd.
import ../rules/llama { Llama }
import ../rules/march { March, hairs_per_unit }
import ../rules/terrain { Bridge, Terrain }
import ../rules/trail { Wind }
import ../rules/vector { Vector, polar, xy }
import ./curves { Bounds, bow, divided, closed, graph, oval, placed }
import ./dye { Dye, bark, cochineal, cream, leaf, straw }
import ./embroidery { Embroidery, Stitch }

// A branch hangs from a limb at this height, down to a tall llama's eyes.
pub const limb_height = 440.0
const tip_height = 258.0

const handrail_height = 92.0

// The post stands a little way ahead of the leader.
const post_x = 225.0
const hitch_height = 150.0

pub fn bridge(edit work: Embroidery, span: Bridge, terrain: Terrain) {
  deck = graph(span.from, span.to, x => terrain.ground_y(x) + 6.0)
  up = xy(0.0, -handrail_height)
  work.sew(straw.darker(0.1), 2.6, deck.chunks(3)
    .map(run => Stitch { from: run[0], to: run[0] + up }))
  work.line(:back, bark, 5.0, placed(deck, up), pitch: 24.0)
  work.running(straw.lighter(0.2), 4.0, placed(deck, up), pitch: 14.0)
  planks = List.filled_by((deck.size - 1) / 2, i => Stitch {
    from: deck[2 * i].toward(deck[2 * i + 2], 0.25),
    to: deck[2 * i].toward(deck[2 * i + 2], 0.75),
  })

  work.sew(straw.mixed(bark, 0.2), 11.0, planks)
  for foot in [deck[0], deck[deck.size - 1]] {
    work.line(:rope, bark, 7.0, [foot + xy(0.0, 14.0), foot + up * 1.15], pitch: 9.0)
    work.burst(cochineal, 3.4, foot + up * 1.2, 0.0, 9.0, 10)
  }
}

// The rope runs to the leader's neck, or else hangs from the post in a coil.
pub fn post(edit work: Embroidery, terrain: Terrain, tied: Llama?) {
  foot = terrain.land_at(post_x)
  hitch = foot - xy(0.0, hitch_height)
  work.line(:back, bark, 15.0, [foot, hitch - xy(0.0, 22.0)], pitch: 22.0)
  rope = if tied is some(leader) {
    collar = leader.head().toward(leader.shoulder(), 52.0 / leader.character.neck().length())
    bow(hitch, hitch.toward(collar, 0.5) + xy(0.0, 40.0), collar)
  } else {
    closed(oval(hitch + xy(0.0, 30.0), 15.0, 30.0))
  }

  for line in [rope, [hitch - xy(9.0, 0.0), hitch + xy(9.0, 0.0)]] {
    work.line(:back, cochineal, 7.0, line)
    work.line(:rope, cream, 1.8, line, pitch: 6.0)
  }
}

// `root` is the ground under it, and `bend` is how far forward its tip is.
pub fn branch(edit work: Embroidery, root: Vector, bend: F64) {
  top = root - xy(0.0, limb_height)
  for (splay, shortness, shade) in [(-26.0, 40.0, 0.25), (24.0, 26.0, 0.15), (0.0, 0.0, 0.0)] {
    tip = root + xy(bend + splay, -tip_height - shortness)
    twig = bow(top, xy(top.x + splay + bend * 0.15, tip.y - 40.0), tip)
    work.line(:fern, leaf.darker(shade + 0.1), 5.5, twig, pitch: 15.0)
    work.line(:back, bark, 4.5, twig, pitch: 15.0)
    work.knots(cochineal, 6.0, divided(twig, 50.0)[1..])
  }
}

// How far forward a llama is pushing the tip of a branch.
pub fn push_on(branch_number: Int, march: March) -> F64 {
  snag = march.touching().first_where(each => each.branch == branch_number) else return 0.0
  F64(march.distance - snag.at) / F64(hairs_per_unit)
}

// Curls of thread blow across the sky. They're longer and quicker when the wind is stronger.
pub fn wind(edit work: Embroidery, dye: Dye, weather: Wind, seconds: F64, area: Bounds) {
  strength = weather.at(seconds)
  if strength.abs() < 3.0 { return }
  lap = area.width() + 500.0
  for i in 0..7 {
    x = area.left
      - 250.0
      + (F64(i) * 0.382 * lap + 3.0 * weather.run(seconds) - area.left).floor_mod(lap)
    head = xy(x, area.bottom - area.height() * (0.52 + 0.045 * F64(i)))
    curl = List.filled_by(
      14,
      turn => xy(0.0, -10.0) + polar(10.0 - 0.45 * F64(turn), 1.57 - 0.5 * F64(turn)),
    )
    line = bow(xy(-110.0, -2.0), xy(-60.0, -12.0), xy(0.0, 0.0)) + curl
    shaped = line.map(
      point => head + xy(point.x * strength / 60.0, point.y * min(strength.abs() / 45.0, 1.4))
    )
    work.line(:stem, dye, 2.8, shaped, pitch: 7.0)
  }
}
