// One llama's body: how it sits, rises and lurches, and where that puts its basket and its head.
import ./contacts { Rail }
import ./terrain { Terrain }
import ./trail { Way }
import ./tumble { gravity, step_seconds }
import ./vector { Vector, xy }

pub table Character | title: Str | is_tall: Bool {
  agnes             | "Agnes"    | true
  basil             | "Basil"    | false
  consuelo          | "Consuelo" | true
  derek             | "Derek"    | false
  eulalia           | "Eulalia"  | false
  fausto            | "Fausto"   | true
}

const standing_height = 88.0
const sitting_drop = 54.0
pub const half_stance = 44.0

// The basket is a floor and two stakes, which lean outward.
pub const floor_half_width = 51.0
pub const rim_half_width = 63.0

const potato_length = 36.0

// A damped spring, which rests at zero.
pub data Spring { offset: F64 = 0.0, speed: F64 = 0.0 }

pub fn Spring.step(edit self, frequency: F64, damping: F64) {
  @speed -= frequency * (frequency * @offset + 2.0 * damping * @speed) * step_seconds
  @offset += @speed * step_seconds
}

pub data Pose { origin: Vector, angle: F64 = 0.0 }

pub fn Pose.point(self, x: F64, y: F64) -> Vector { @origin + xy(x, y).rotated(@angle) }

pub data Llama {
  character: Character,

  // How far above the basket's floor a full load and the stakes each reach, roughly.
  load_height: F64,
  stake_height: F64,
  feet: Pose = Pose { origin: Vector {} },

  // This runs from 0, standing, to 1, on the ground.
  crouch: F64 = 0.0,
  crouch_speed: F64 = 0.0,

  // The feet stop dead when the rules say so, and the body lurches on a little over them.
  lurch: Spring = Spring {},
  sway: Spring = Spring {},
}

// The stakes are cut so that the top of a full load stands just clear of them, or well above them
// if it's packed by hand.
pub fn Llama.new(character: Character, limit: Int, way: Way) -> Llama {
  load_height = F64(limit) * 10.0 + 4.0
  stake_height = match way {
    :ready_packed => load_height
    :hand_packed => F64(limit) * 9.0 - 20.0
  }

  Llama { character, load_height, stake_height }
}

// What can change about a llama, other than where it's standing.
pub data Posture { crouch: F64, crouch_speed: F64, lurch: Spring, sway: Spring }

pub fn Llama.posture(self) -> Posture {
  Posture { crouch: @crouch, crouch_speed: @crouch_speed, lurch: @lurch, sway: @sway }
}

// Each limit on a speed or a spring is several times what play can reach.
pub fn Posture.is_possible(self) -> Bool {
  0.0 <= @crouch <= 1.0
    and @crouch_speed.abs() <= 10.0
    and @lurch.is_within(100.0)
    and @sway.is_within(1.0)
}

fn Spring.is_within(self, most: F64) -> Bool {
  @offset.abs() <= most and @speed.abs() <= 10.0 * most
}

pub fn Llama.take_up(edit self, posture: Posture) {
  @crouch = posture.crouch
  @crouch_speed = posture.crouch_speed
  @lurch = posture.lurch
  @sway = posture.sway
}

pub fn Llama.stand_at(edit self, x: F64, terrain: Terrain) {
  (hind, fore) = (terrain.ground_y(x - half_stance), terrain.ground_y(x + half_stance))
  @feet = Pose { origin: xy(x, (hind + fore) / 2.0), angle: (fore - hind).atan2(2.0 * half_stance) }
}

// Its head is low enough for a branch to spring over.
pub spec fn Llama.is_down(self) -> Bool { @crouch > 0.9 }

// It isn't down, and isn't dropping so fast that it couldn't stop short of that.
pub spec fn Llama.is_staying_up(self) -> Bool {
  0.0 <= @crouch <= 0.9 and -10.0 <= @crouch_speed <= 10.0 and @crouch_speed + 7.0 * @crouch <= 6.0
}

// Returns true at the moment that it hits the ground.
pub fn Llama.step(edit self, is_seated: Bool) -> Bool {
  claim if old @is_staying_up() and not is_seated { @is_staying_up() }

  @lurch.step(4.5, 0.65)
  @sway.step(6.0, 0.16)
  was_down = @crouch == 1.0
  if not is_seated { @rise() } else if not was_down { @sink() }
  if was_down or @crouch < 1.0 { return false }

  // One that loses its extra potato too late to stop hits the ground all the same.
  @sway.speed -= 0.14 * @crouch_speed
  @crouch_speed = 0.0
  true
}

fn Llama.rise(edit self) {
  var rising = Spring { offset: @crouch, speed: @crouch_speed }
  rising.step(7.0, 1.0)
  @crouch = rising.offset.clamp(0.0, 1.0)
  @crouch_speed = rising.speed
}

// It sinks more slowly than a potato falls, so its load stays with it until the bump.
fn Llama.sink(edit self) {
  @crouch_speed += 0.6 * gravity / sitting_drop * step_seconds
  @crouch = (@crouch + @crouch_speed * step_seconds).clamp(0.0, 1.0)
}

pub fn Llama.body(self) -> Pose {
  origin = @feet.origin + xy(@lurch.offset, sitting_drop * @crouch - standing_height)
  Pose { origin, angle: @feet.angle * 0.6 }
}

// The middle of the basket's floor.
pub fn Llama.basket(self) -> Pose {
  Pose { origin: @body().point(0.0, -37.0), angle: @feet.angle * 0.3 + @sway.offset }
}

pub fn Llama.rim(self) -> Vector { @basket().point(0.0, -@stake_height) }

// Where a lob meets a full load.
pub fn Llama.top_of_load(self) -> Vector { @basket().point(0.0, -@load_height) }

// The basket's inner edge, which says what a potato here can touch. One that's between the stakes,
// or straight above them, is this llama's whatever leans on it, and no spill can reach it.
pub fn Llama.counts_in_pile(self, point: Vector) -> Bool {
  // This runs for every potato at every step, and most of them are nowhere near.
  if (point.x - @feet.origin.x).abs() > 2.0 * rim_half_width { return false }
  basket = @basket()
  inside = (point - basket.origin).rotated(-basket.angle)
  flare = (rim_half_width - floor_half_width) * min(-inside.y / @stake_height, 1.0)
  inside.y < 0.0 and inside.x.abs() < floor_half_width + flare
}

// The basket's outer edge, which says when a loose potato with its middle here has fallen off.
// Above the rim it may overhang a stake, and it may hop, but not so high that a glancing lob would
// count.
pub fn Llama.keeps_loose_load_at(self, point: Vector) -> Bool {
  basket = @basket()
  inside = (point - basket.origin).rotated(-basket.angle)
  if -inside.y < @stake_height { return @counts_in_pile(point) }
  inside.x.abs() < rim_half_width + potato_length / 2.0
    and -inside.y < @load_height + 3.0 * potato_length
}

pub fn Llama.shoulder(self) -> Vector { @body().point(70.0, -4.0) }

pub fn Character.neck(self) -> Vector {
  xy(22.0, if @is_tall { -166.0 } else { -108.0 })
}

// On a slope the neck leans along with the basket, which keeps the gap between them too narrow to
// swallow a potato.
pub fn Llama.lean(self) -> F64 { @feet.angle * 0.45 }

pub fn Llama.head(self) -> Vector { @shoulder() + @character.neck().rotated(@lean()) }

// The parts that a potato can land on, for the llama that's `number` in the train.
pub fn Llama.rails(self, number: Int) -> List<Rail> {
  basket = @basket()
  head = @head()
  (back, front) = (basket.point(-floor_half_width, 0.0), basket.point(floor_half_width, 0.0))
  [
    Rail { llama: number, from: back, to: front, radius: 4.0 },
    Rail {
      llama: number,
      from: back,
      to: basket.point(-rim_half_width, -@stake_height),
      radius: 3.0,
    },
    Rail {
      llama: number,
      from: front,
      to: basket.point(rim_half_width, -@stake_height),
      radius: 3.0,
    },
    Rail { llama: number, from: @shoulder(), to: head, radius: 13.0, is_wool: true },
    Rail { llama: number, from: head, to: head + xy(18.0, 6.0), radius: 16.0, is_wool: true },
  ]
}
