// Finds where the potatoes touch, or are about to touch, each other, the llamas and the ground.
import ./potato { Lump, Potato, can_meet }
import ./terrain { Terrain }
import ./vector { Vector, xy }

// A solid part of a llama or its basket: a line with rounded ends, which potatoes can't move.
// They can dent one that's wool.
pub data Rail {
  llama: Int,
  from: Vector,
  to: Vector,
  radius: F64,
  is_wool: Bool = false,
  from_velocity: Vector = Vector {},
  to_velocity: Vector = Vector {},
}

pub type Obstacle = potato(Int) | llama(Int) | ground

pub data Contact {
  // This is the same from one step to the next, for the same two surfaces.
  id: Int,
  potato: Int,
  obstacle: Obstacle,
  point: Vector,

  // The normal points at the potato, and the gap is negative where the two overlap.
  normal: Vector,
  gap: F64,
  surface_velocity: Vector = Vector {},
  is_wool: Bool = false,
}

const ground_part = 999
const first_rail_part = 500

fn lump_part(potato: Int, lump: Int) -> Int { potato * 4 + lump }

fn contact_id(part: Int, other_part: Int) -> Int { part * 1000 + other_part }

fn Rail.share_nearest(self, point: Vector) -> F64 {
  along = @to - @from
  ((point - @from).dot(along) / along.dot(along)).clamp(0.0, 1.0)
}

pub fn Rail.gap_to(self, center: Vector, radius: F64) -> F64 {
  center.distance_to(@from.toward(@to, @share_nearest(center))) - radius - @radius
}

fn gap_between(a: Lump, b: Lump) -> F64 { a.center.distance_to(b.center) - a.radius - b.radius }

// Surfaces count as in contact if they could meet within the step, so nothing passes through.
fn margin(speed: F64, seconds: F64) -> F64 { 2.0 + speed * seconds }

pub fn find(potatoes: [Potato], rails: [Rail], terrain: Terrain, seconds: F64) -> List<Contact> {
  var found = List<Contact>()
  for index, potato in potatoes {
    if potato.layer == :in_fingers { continue }
    within = margin(potato.velocity.length(), seconds)
    add_ground(edit found, index, potato, terrain, within)
    if potato.layer != :beside_path { add_rails(edit found, index, potato, rails, within) }
    for other in 0..index { add_pair(edit found, potatoes, index, other, seconds) }
  }

  found
}

fn add_ground(
  edit found: List<Contact>,
  index: Int,
  potato: Potato,
  terrain: Terrain,
  within: F64,
) {
  if terrain.ground_y(potato.position.x) - potato.position.y > 2.0 * (potato.reach + within) {
    return
  }

  for i, lump in potato.lumps {
    normal = xy(-terrain.climb(lump.center.x), -1.0).direction()
    gap = (lump.center.y - terrain.ground_y(lump.center.x)) * normal.y - lump.radius
    if gap > within { continue }
    id = contact_id(lump_part(index, i), ground_part)
    point = lump.center - normal * lump.radius
    surface_velocity = xy(0.0, terrain.sinking_speed(lump.center.x))
    found.push(Contact {
      id,
      potato: index,
      obstacle: :ground,
      point,
      normal,
      gap,
      surface_velocity,
    })
  }
}

fn add_rails(edit found: List<Contact>, index: Int, potato: Potato, rails: [Rail], within: F64) {
  for r, rail in rails {
    if rail.gap_to(potato.position, potato.reach) > within { continue }
    for i, lump in potato.lumps {
      gap = rail.gap_to(lump.center, lump.radius)
      if gap > within { continue }
      share = rail.share_nearest(lump.center)
      normal = (lump.center - rail.from.toward(rail.to, share)).direction()
      found.push(Contact {
        id: contact_id(lump_part(index, i), first_rail_part + r),
        potato: index,
        obstacle: :llama(rail.llama),
        point: lump.center - normal * lump.radius,
        normal,
        gap,
        surface_velocity: rail.from_velocity.toward(rail.to_velocity, share),
        is_wool: rail.is_wool,
      })
    }
  }
}

fn add_pair(edit found: List<Contact>, potatoes: [Potato], index: Int, other: Int, seconds: F64) {
  a = potatoes[index]
  b = potatoes[other]
  if not can_meet(a.layer, b.layer) { return }
  within = margin(a.velocity.distance_to(b.velocity), seconds)
  if a.position.distance_to(b.position) > a.reach + b.reach + within { return }
  for i, lump in a.lumps {
    for j, other_lump in b.lumps {
      gap = gap_between(lump, other_lump)
      if gap > within { continue }
      id = contact_id(lump_part(index, i), lump_part(other, j))
      normal = (lump.center - other_lump.center).direction()
      point = lump.center - normal * lump.radius
      found.push(Contact { id, potato: index, obstacle: :potato(other), point, normal, gap })
    }
  }
}

// How far `potato` is from the nearest rail, or the nearest potato that isn't being held.
pub fn clearance(potato: Potato, others: [Potato], rails: [Rail]) -> F64 {
  var least = F64.infinity()
  for lump in potato.lumps {
    for rail in rails { least = min(least, rail.gap_to(lump.center, lump.radius)) }

    for other in others {
      if other.layer == :in_fingers { continue }
      for other_lump in other.lumps { least = min(least, gap_between(lump, other_lump)) }
    }
  }

  least
}
