// A press that starts on a spill, whatever the hand is doing.
import test_tabs { wait }
import ./player { Player }
import ./rules/passes { Route }
import ./rules/samples { loads }

with test_tabs

const meadow = Route { pass: :meadow }

fn with_four_dragged_down() -> Player {
  you = Player.at_full_rate()
  you.tab.press("r")
  wait(2s)
  you.tab.press("t")
  for (x, y, ground_x) in [(565, 405, 1000), (400, 405, 1080), (235, 405, 1160), (535, 415, 1220)] {
    you.drag(you.pixel(x, y), you.pixel(ground_x, 520))
    wait(1500ms)
  }

  you.tab.press("t")
  expect you.news() == "4 potatoes have spilled." and you.moves() == "0 moves"
  you
}

fn drag_a_spill_to_basil(you: Player) { you.drag(you.pixel(1160, 535), you.pixel(560, 365)) }

test "page: dragging a spill while Reload is fetching another lobs nothing, and Reload goes on" {
  set_time_limit(10m)
  you = with_four_dragged_down()
  you.tab.press("r")
  wait(333ms)
  drag_a_spill_to_basil(you)
  wait(10s)
  reloaded = you.crossing(meadow)
  expect you.moves() == "0 moves" and reloaded.arcs.is_empty()
  expect loads(reloaded) == [11, 10, 10, 10] and you.roll_call().contains("Agnes sits")
}

test "page: dragging a spill just after tapping another does nothing, until the hand is idle" {
  set_time_limit(10m)
  you = with_four_dragged_down()
  you.drag(you.pixel(1000, 548), you.pixel(1000, 548))
  wait(250ms)
  drag_a_spill_to_basil(you)
  wait(2s)
  before = you.crossing(meadow)
  expect you.moves() == "0 moves" and before.arcs.is_empty()
  expect you.news() == "3 potatoes have spilled." and you.tab.is_enabled("Undo")

  spill = before.cargo.spill_nearest(you.pixel(1160, 535)) else panic("nothing has spilled")
  drag_a_spill_to_basil(you)
  wait(2s)
  expect you.crossing(meadow).cargo.manifest.places[spill] == :on(1) and you.moves() == "0 moves"
}
