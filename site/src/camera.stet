// Which part of the cloth is on the screen.
import ./art/curves { Bounds }
import ./rules/crossing { Crossing }
import ./rules/herd { spacing }
import ./rules/surroundings { hems_of }
import ./rules/vector { Vector, xy }

// The room below the path, and above the tallest load, which fits the highest lob.
const footroom = 135.0
const headroom = 610.0

// The room ahead of the herd, where the leader will have got to when a lob comes down.
const lead = 190.0

const hem_width = 64.0

// A close-up is wide enough for a basket and a head, and has room over the pile to hold a potato.
const close_width = 260.0
const close_headroom = 55.0
const close_footroom = 16.0

// It shows this much more of the llama, if that leaves the potatoes at `ample_scale`.
const llama_height = 120.0
const ample_scale = 1.3

// `scale` is screen pixels to each unit of cloth.
pub data Camera { area: Bounds, scale: F64, is_close: Bool = false }

// Frames the herd on a screen of this size.
pub fn Camera.new(crossing: Crossing, screen: Vector) -> Camera {
  herd = crossing.herd
  train_length = F64(herd.llamas.size * spacing)
  least_height = footroom + headroom + (herd.llamas.map(llama => llama.load_height).max() else 0.0)
  least_width = train_length + lead
  scale = min(screen.x / max(least_width, 860.0), screen.y / least_height)
  size = screen / scale

  tail = herd.leader_x() - train_length + 110.0
  hems = hems_of(crossing.trail)
  (leftmost, rightmost) = (hems.left - hem_width, hems.right + hem_width - size.x)
  left = if leftmost > rightmost {
    (leftmost + rightmost) / 2.0
  } else {
    (tail - (size.x - least_width) * 0.45).clamp(leftmost, rightmost)
  }

  level = herd.llamas.sum(llama => herd.terrain.land_y(llama.feet.origin.x)) / F64(herd.llamas.size)
  bottom = level + footroom + (size.y - least_height) * 0.4
  Camera { area: Bounds { left, top: bottom - size.y, right: left + size.x, bottom }, scale }
}

// Frames one llama's basket and its whole pile.
pub fn Camera.close_up(crossing: Crossing, number: Int, screen: Vector) -> Camera {
  llama = crossing.herd.llamas[number]

  // Everything is stitched afresh when the scale changes, so only a towering pile changes it.
  usual = (crossing.herd.llamas.map(each => each.load_height).max() else 0.0) + 36.0
  towering = (crossing.cargo.height_of_pile(number, llama) / 20.0).ceil() * 20.0
  least_height = close_footroom + max(max(usual, 180.0), towering) + close_headroom
  fitting = screen.y / least_height
  scale = min(
    screen.x / close_width,
    max(min(fitting, ample_scale), screen.y / (least_height + llama_height)),
  )
  size = screen / scale

  floor = llama.basket().origin
  spare = size.y - least_height
  bottom = floor.y + close_footroom + max(min(spare, llama_height), spare * 0.5)
  left = floor.x + 15.0 - size.x / 2.0
  Camera {
    area: Bounds { left, top: bottom - size.y, right: left + size.x, bottom },
    scale,
    is_close: true,
  }
}

pub fn Camera.whole_cloth(crossing: Crossing) -> Camera {
  hems = hems_of(crossing.trail)
  path = Bounds.around(crossing.trail.terrain.waypoints)
  area = Bounds {
    left: hems.left - hem_width,
    top: path.top - 760.0,
    right: hems.right + hem_width,
    bottom: path.bottom + footroom + 30.0,
  }

  Camera { area, scale: 0.8 }
}

pub fn Camera.cloth_point(self, on_screen: Vector) -> Vector {
  xy(@area.left, @area.top) + on_screen / @scale
}

// A potato that's out of view is shown at the nearest edge, so that it's never out of reach. A
// close-up leaves most of them out of view, and has a button to fetch a spill.
pub fn Camera.shown_at(self, potato: Vector) -> Vector {
  if @is_close { potato } else { @pinned(potato) }
}

pub fn Camera.pinned(self, point: Vector) -> Vector {
  inside = @area.padded(-30.0)
  xy(point.x.clamp(inside.left, inside.right), point.y.clamp(inside.top, inside.bottom))
}
