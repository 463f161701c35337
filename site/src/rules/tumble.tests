import ./contacts { Rail }
import ./potato { Potato }
import ./terrain { Terrain }
import ./vector { Vector, xy }

fn potato_at(number: Int, position: Vector, velocity: Vector = Vector {}) -> Potato {
  var potato = Potato(number)
  potato.move_to(position, F64(number))
  potato.velocity = velocity
  potato
}

fn run(edit potatoes: [Potato], rails: [Rail], steps: Int) {
  var solver = Solver()
  level = Terrain { waypoints: [xy(0.0, 0.0)] }
  for _ in 0..steps { _ = solver.step(edit potatoes, rails, level) }
}

fn energy(potato: Potato) -> F64 {
  motion = potato.mass * potato.velocity.dot(potato.velocity) + potato.inertia * potato.spin.powi(2)
  motion / 2.0 - potato.mass * gravity * potato.position.y
}

test "a thrown potato follows a parabola" {
  var potatoes = [potato_at(0, xy(0.0, -1000.0), xy(100.0, -400.0))]
  run(edit potatoes, [], 120)
  expect potatoes[0].position.distance_to(xy(100.0, -1000.0 - 400.0 + 280.0)) < 3.0
}

test "a collision keeps momentum, and makes no energy" (number: u8, offset: i8) {
  var pair = [
    potato_at(number, xy(0.0, -2000.0), xy(600.0, 0.0)),
    potato_at(300, xy(100.0, -2000.0 + F64(offset) / 8.0)),
  ]
  before = pair.sum(energy)
  run(edit pair, [], 40)
  expect pair[1].velocity.x > 10.0
  expect pair.sum(potato => potato.mass * potato.velocity.x).is_near(pair[0].mass * 600.0, 0.001)
  expect pair.sum(energy) < before
}

test "the fastest potato can't pass through a basket's floor" (number: u8) {
  floor = Rail { llama: 0, from: xy(-900.0, -100.0), to: xy(900.0, -100.0), radius: 3.0 }
  var potatoes = [potato_at(number, xy(0.0, -200.0 - F64(number)), xy(0.0, 1500.0))]
  run(edit potatoes, [floor], 90)
  expect potatoes[0].position.y < -110.0
}

test "a column of potatoes falls down, and comes to rest without overlapping" {
  var potatoes = List.filled_by(8, i => potato_at(i, xy(F64(i % 2), -30.0 - 50.0 * F64(i))))
  run(edit potatoes, [], 720)
  for i, potato in potatoes {
    expect potato.velocity.length() < 1.0 and -70.0 < potato.position.y < -9.0
    expect contacts.clearance(potato, potatoes[..i], []) > -0.5
  }
}
