import ./packer { with_a_shedding_pile }
import ./samples { throw_from, wait_seconds, with_extra_on }
import ./vector { xy }

// Returns how many potatoes it picked up.
fn run_out(edit press: Reload, edit crossing: Crossing) -> Int {
  var pickups = 0
  while press.is_fetching() {
    if press.step(edit crossing) { pickups += 1 }
    _ = crossing.step()
  }

  pickups
}

test "ready-packed, a held key takes the same press up again, and may fetch the same potato" {
  var crossing = with_extra_on(0), press = Reload.pressed()
  for _ in 0..2 {
    expect crossing.pick_up(40, :drop_at(xy(300.0, 0.0)))
    wait_seconds(edit crossing, 2.0)
    press.hold(:ready_packed)
    expect run_out(edit press, edit crossing) == 1
    wait_seconds(edit crossing, 2.0)
    press.note_move()
  }

  expect press == :idle([40, 40])
  press = :undone
  press.hold(:ready_packed)
  expect not press.is_fetching()
}

test "hand-packed, a press has given up from when its potato is shed until the next move" {
  set_time_limit(2m)
  var crossing = with_a_shedding_pile(), press = Reload.pressed()
  expect run_out(edit press, edit crossing) == 1 and not press.has_given_up(crossing)
  wait_seconds(edit crossing, 8.0)
  press.hold(:hand_packed)
  expect press.has_given_up(crossing)
  press.note_move()
  press.hold(:hand_packed)
  expect not press.has_given_up(crossing) and not press.is_fetching()
}
