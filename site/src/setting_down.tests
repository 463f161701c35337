// Where a potato goes when it's let go.
import test_tabs { wait }
import ./player { Player, cloth }
import ./rules/passes { Route }
import ./rules/samples { loads, top_potato }
import ./rules/vector { xy }

with test_tabs

const meadow_by_hand = Route { pass: :meadow, way: :hand_packed }

// This leaves the page in Agnes's close-up.
fn with_agnes_carrying(count: Int) -> Player {
  you = Player.at_full_rate()
  you.choose(:meadow, way: :hand_packed)
  you.tab.press("c")
  for _ in 0..count {
    for key in ["f", "space"] { you.tab.press(key) }

    wait(1500ms)
  }

  you
}

fn loads_after_settling(you: Player) -> List<Int> {
  wait(2s)
  settled = you.crossing(meadow_by_hand)
  expect settled.hand is none and settled.moves() == 0
  loads(settled)
}

type Handling = up_and_back | wheel | key | tap

test "page: a potato that's brought back or turned stays with Agnes, and a tapped one goes to Basil" {
  set_time_limit(10m)
  handling = each(Handling.all)
  you = with_agnes_carrying(3)
  you.tab.press("c")
  wait(100ms)
  top = you.pixel(717, 446)
  you.hold(top, if handling == :up_and_back { you.pixel(717, 340) } else { top })
  wait(300ms)
  match handling {
    :up_and_back => you.point(top)
    :wheel => you.tab.scroll_by(cloth(), 0.0, 100.0)
    :key => you.tab.press("e")
    :tap => {}
  }

  you.tab.pointer_up()
  expect loads_after_settling(you) == if handling == :tap { [2, 1, 0, 0] } else { [3, 0, 0, 0] }
}

test "page: in the close-up, a potato that's dragged up and brought back leaves the hand" {
  set_time_limit(10m)
  player = with_agnes_carrying(3)
  start = player.crossing(meadow_by_hand)
  you = player.looking_at(start, 0)
  top = start.cargo.potatoes[top_potato(start, 0)].position
  you.hold(top, top - xy(0.0, 100.0))
  wait(300ms)
  you.point(top)
  you.tab.pointer_up()
  expect loads_after_settling(you) == [3, 0, 0, 0]
}
