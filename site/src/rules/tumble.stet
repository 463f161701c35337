// Moves the potatoes by gravity, friction and their pushes on each other. The method is sequential
// impulses: each contact is corrected in turn, over and over, until they all roughly agree.
import ./contacts { Contact, Rail }
import ./potato { Potato }
import ./terrain { Terrain }
import ./vector { Vector }

pub const gravity = 560.0
pub const step_seconds = 1.0 / 120.0

// That's some three centuries of play, and leaves a count room to go on.
pub const most_steps = 1 << 40

// A potato can be dropped from as high as a pointer can be dragged, which is far short of this.
pub const highest_drop = 50_000.0
pub const fastest_fall = (2.0 * gravity * highest_drop).sqrt()

const passes = 8
const friction = 0.7

// An overlap that's less than this is left alone, which keeps a pile from shivering.
const allowed_overlap = 0.3
const fastest_separation = 40.0

// A neck or a head stops whatever hits it, but beyond that it presses no harder than this, which is
// the weight of about thirty potatoes. So one that's pinched against a stake sinks into the wool,
// and is neither forced through the stake nor shot out like a pip.
const wool_firmness = 120.0

// What a contact does in one step: it presses along its normal, grips across it, and resists
// rolling.
pub data Impulse { press: F64 = 0.0, grip: F64 = 0.0, twist: F64 = 0.0 }

// The arms run from each body's center to the contact. Each `per_` is the impulse that changes the
// matching speed by one.
data Constraint {
  contact: Contact,
  arm: Vector,
  other_arm: Vector,
  per_approach: F64,
  per_slip: F64,
  per_roll: F64,
  most_press: F64,
  total: Impulse,
}

// Each step starts from the last one's impulses, without which a tall pile would sag.
pub data Solver { last_impulses: Map<Int, Impulse> }

pub fn Solver.new() -> Solver { Solver { last_impulses: Map() } }

// No contact has had to do more than stop every potato at once from the fastest fall.
pub fn Solver.is_possible(self) -> Bool {
  most = 41.0 * fastest_fall
  @last_impulses.all(
    (_, each) => [each.press, each.grip, each.twist].all(part => part.abs() <= most)
  )
}

// Moves every potato on by one step, and returns the contacts that are really touching.
pub fn Solver.step(
  edit self,
  edit potatoes: [Potato],
  rails: [Rail],
  terrain: Terrain,
) -> List<Contact> {
  var constraints = List<Constraint>()
  for contact in take contacts.find(potatoes, rails, terrain, step_seconds) {
    total = @last_impulses.get(contact.id) else Impulse {}
    constraints.push(constrain(potatoes, contact, total))
  }

  for edit potato in potatoes {
    if potato.layer != :in_fingers { potato.velocity.y += gravity * step_seconds }
  }

  for constraint in constraints { constraint.apply(edit potatoes, constraint.total) }

  for _ in 0..passes {
    for edit constraint in constraints { constraint.correct(edit potatoes) }
  }

  for edit potato in potatoes {
    if potato.layer == :in_fingers { continue }
    potato.move_to(
      potato.position + potato.velocity * step_seconds,
      potato.angle + potato.spin * step_seconds,
    )
  }

  @last_impulses = Map.of(constraints, each => (each.contact.id, each.total))
  constraints.filter_map(each => if each.is_touching() { each.contact } else { none })
}

fn constrain(potatoes: [Potato], take contact: Contact, total: Impulse) -> Constraint {
  potato = potatoes[contact.potato]
  tangent = contact.normal.perpendicular()
  arm = contact.point - potato.position
  var other_arm = Vector {}
  var approach = give(potato, arm, contact.normal), slip = give(potato, arm, tangent)
  var roll = 1.0 / potato.inertia
  if contact.obstacle is :potato(index) {
    other = potatoes[index]
    other_arm = contact.point - other.position
    approach += give(other, other_arm, contact.normal)
    slip += give(other, other_arm, tangent)
    roll += 1.0 / other.inertia
  }

  impact = max((contact.surface_velocity - potato.velocity_at(arm)).dot(contact.normal), 0.0)
  most_press = if contact.is_wool { impact * potato.mass + wool_firmness } else { F64.infinity() }
  Constraint {
    contact,
    arm,
    other_arm,
    per_approach: 1.0 / approach,
    per_slip: 1.0 / slip,
    per_roll: 1.0 / roll,
    most_press,
    total,
  }
}

// How much speed an impulse of one gives the point at `arm`, along `direction`.
fn give(potato: Potato, arm: Vector, direction: Vector) -> F64 {
  lever = arm.cross(direction)
  1.0 / potato.mass + lever * lever / potato.inertia
}

fn Constraint.is_touching(self) -> Bool { @total.press > 0.0 or @contact.gap < 0.5 }

// The width of the flat spot that a potato rests on. It sinks further into woolen ground.
fn Constraint.rolling_resistance(self) -> F64 {
  if @contact.obstacle is :ground { 3.0 } else { 1.5 }
}

fn Constraint.correct(edit self, edit potatoes: [Potato]) {
  // A gap may close within this step, and an overlap is eased apart over several.
  least_speed = if @contact.gap > 0.0 {
    -@contact.gap / step_seconds
  } else {
    (0.2 * (-@contact.gap - allowed_overlap) / step_seconds).clamp(0.0, fastest_separation)
  }

  separation = @relative_velocity(potatoes).dot(@contact.normal)
  press = (@total.press + (least_speed - separation) * @per_approach).clamp(0.0, @most_press)
  @apply(edit potatoes, Impulse { press: press - @total.press })

  // Wool that's giving way has no grip, so a jam slips loose before it can dig in.
  most_grip = if press == @most_press { 0.0 } else { friction * press }
  slip = @contact.normal.cross(@relative_velocity(potatoes))
  grip = (@total.grip - slip * @per_slip).clamp(-most_grip, most_grip)
  @apply(edit potatoes, Impulse { grip: grip - @total.grip })

  most_twist = @rolling_resistance() * press
  twist = (@total.twist - @relative_spin(potatoes) * @per_roll).clamp(-most_twist, most_twist)
  @apply(edit potatoes, Impulse { twist: twist - @total.twist })
  @total = Impulse { press, grip, twist }
}

fn Constraint.relative_velocity(self, potatoes: [Potato]) -> Vector {
  own = potatoes[@contact.potato].velocity_at(@arm)
  if @contact.obstacle is :potato(other) { return own - potatoes[other].velocity_at(@other_arm) }
  own - @contact.surface_velocity
}

fn Constraint.relative_spin(self, potatoes: [Potato]) -> F64 {
  own = potatoes[@contact.potato].spin
  if @contact.obstacle is :potato(other) { own - potatoes[other].spin } else { own }
}

fn Constraint.apply(self, edit potatoes: [Potato], impulse: Impulse) {
  push = @contact.normal * impulse.press + @contact.normal.perpendicular() * impulse.grip
  potatoes[@contact.potato].push(push, @arm, impulse.twist)
  if @contact.obstacle is :potato(other) { potatoes[other].push(-push, @other_arm, -impulse.twist) }
}
