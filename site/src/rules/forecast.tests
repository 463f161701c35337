import ./samples { level_trail, throw_from, top_potato, wait_seconds, with_extra_on }
import ./trail { Trail, Wind }
import ./vector { xy }

test "a lob goes where it was forecast to, even in gusts" {
  (reach, catcher) = each((130.0, some(0)), (20.0, some(1)), (-200.0, some(3)), (400.0, none))
  var crossing =
    with_extra_on(0, trail: Trail { ..level_trail(), wind: Wind { steady: -30.0, gusts: 25.0 } })
  potato = crossing.cargo.top_of_pile(0) else panic("the basket is empty")
  aim = xy(reach, -340.0)
  forecast = of(crossing, crossing.plan(potato, aim) else panic("it's on top"))
  expect forecast.catcher == catcher
  expect crossing.throw(potato, aim)
  while not crossing.arcs[0].is_complete { _ = crossing.step() }

  points = crossing.arcs[0].points
  for point in points[3..points.size - 3] {
    expect forecast.path.any(near => near.distance_to(point) < 1.0)
  }

  expect crossing.herd.leader_x().is_near(forecast.herd.leader_x(), 8.0)
  expect crossing.cargo.manifest.places[potato]
    == if catcher is some(llama) { :on(llama) } else { :spilled }
}

test "a forecast allows for a potato that's already in the air" {
  var crossing = with_extra_on(0)
  expect throw_from(edit crossing, 0, xy(0.0, -340.0))
  wait_seconds(edit crossing, 1.5)
  expect_as_forecast(edit crossing, 2, xy(0.0, -340.0))
}

fn expect_as_forecast(edit crossing: Crossing, thrower: Int, aim: Vector) {
  potato = top_potato(crossing, thrower)
  forecast = of(crossing, crossing.plan(potato, aim) else panic("it's on top"))
  expect crossing.throw(potato, aim)
  while crossing.cargo.manifest.places[potato] == :midair { _ = crossing.step() }

  // Each is right to within about half a potato.
  expect crossing.herd.leader_x().is_near(forecast.herd.leader_x(), 20.0)
  expect crossing.cargo.potatoes[potato].position.x.is_near(
    forecast.path[forecast.path.size - 1].x,
    20.0,
  )
}

test "a forecast allows for the hem" {
  var crossing = with_extra_on(3)
  expect_as_forecast(edit crossing, 3, xy(-300.0, -340.0))
}

test "a second lob ends as it was forecast to, whatever becomes of the first" {
  set_time_limit(2m)
  var crossing =
    with_extra_on(0, trail: Trail { ..level_trail(), wind: Wind { steady: -30.0, gusts: 25.0 } })

  // The first is caught by Agnes or Basil, or is spilled.
  expect throw_from(edit crossing, 0, xy(each(130.0, 20.0, 400.0), -340.0))
  wait_seconds(edit crossing, each(0.6, 1.5))
  expect_as_forecast(edit crossing, each(1..4), xy(each(40.0, -500.0), -300.0))
}
