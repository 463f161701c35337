// The lie of the land, and the rope bridges that cross its gaps.
import ./vector { Vector, ease, xy }

const bridge_sag = 78.0

// How much of its span a bridge's low point can travel in a second.
const slack_speed = 0.4

// `low_point` is where the slack hangs, from 0 at the near end to 1 at the far one. It starts near
// the far end, which leaves a steep climb out. `drift` is how fast it's moving.
pub data Bridge { from: F64, to: F64, low_point: F64 = 0.8, drift: F64 = 0.0 }

// The path runs smoothly through each of `waypoints`, from left to right, and is level beyond them.
pub data Terrain { waypoints: List<Vector>, bridges: List<Bridge> = [] }

pub fn Bridge.spans(self, x: F64) -> Bool { @from < x < @to }

fn Bridge.share_at(self, x: F64) -> F64 { (x - @from) / (@to - @from) }

pub fn Bridge.sag_at(self, x: F64) -> F64 {
  if not @spans(x) { return 0.0 }
  share = @share_at(x)
  descent = if share < @low_point { share / @low_point } else { (1.0 - share) / (1.0 - @low_point) }

  // The deck runs nearly straight from each post, and rounds off at the bottom.
  bridge_sag * (4.0 * descent - descent.powi(4)) / 3.0
}

// The height of the path, as if no bridge sagged.
pub fn Terrain.land_y(self, x: F64) -> F64 {
  next = @waypoints.partition_point(point => point.x <= x)
  if next == 0 { return @waypoints[0].y }
  left = @waypoints[next - 1]
  right = @waypoints.get(next) else return left.y
  left.y + (right.y - left.y) * ease((x - left.x) / (right.x - left.x))
}

pub fn Terrain.land_at(self, x: F64) -> Vector { xy(x, @land_y(x)) }

// The height of whatever is underfoot.
pub fn Terrain.ground_y(self, x: F64) -> F64 {
  var y = @land_y(x)
  for bridge in @bridges { y += bridge.sag_at(x) }

  y
}

// How steeply the ground rises to the right. It's negative on the way down.
pub fn Terrain.climb(self, x: F64) -> F64 { (@ground_y(x - 4.0) - @ground_y(x + 4.0)) / 8.0 }

pub fn Terrain.is_bridge(self, x: F64) -> Bool { @bridges.any(bridge => bridge.spans(x)) }

// How fast the ground is dropping, which it only does on a bridge that's tilting.
pub fn Terrain.sinking_speed(self, x: F64) -> F64 {
  bridge = @bridges.first_where(each => each.spans(x)) else return 0.0
  moment = 0.001
  later = Bridge { ..bridge, low_point: bridge.low_point + bridge.drift * moment }
  (later.sag_at(x) - bridge.sag_at(x)) / moment
}

// Whether sitters could have drawn a bridge's slack to there, give or take a little.
pub fn is_possible_low_point(low_point: F64) -> Bool { 0.24 <= low_point <= 0.81 }

// Llamas that sit on a bridge draw the slack toward themselves, and the ropes hold it there.
pub fn Terrain.weigh_down(edit self, sitters: [F64], seconds: F64) {
  for edit bridge in @bridges {
    pull = sitters
      .filter(x => bridge.spans(x))
      .sum(x => bridge.share_at(x).clamp(0.25, 0.8) - bridge.low_point)
    bridge.drift = (pull * 5.0).clamp(-slack_speed, slack_speed)
    bridge.low_point += bridge.drift * seconds
  }
}
