// A press that starts on a spill, whatever the hand is doing.
import test_tabs { wait }
import ./controls/tools { Tool }
import ./player { Player }
import ./rules/crossing { Crossing }
import ./rules/passes { Route }
import ./rules/samples { loads, meadow, wait_seconds, with_dereks_spills }
import ./rules/vector { xy }

with test_tabs

fn with_four_dragged_down() -> Player {
  you = Player.at_full_rate()
  you.tab.press("r")
  wait(2s)
  you.tab.press("t")
  for (x, y, ground_x) in [(565, 405, 1000), (400, 405, 1080), (235, 405, 1160), (535, 415, 1220)] {
    you.drag(you.pixel(x, y), you.pixel(ground_x, 520))
    wait(1500ms)
  }

  you.tab.press("t")
  expect you.news() == "4 potatoes have spilled." and you.moves() == "0 moves"
  you
}

fn drag_a_spill_to_basil(you: Player) { you.drag(you.pixel(1160, 535), you.pixel(560, 365)) }

test "page: dragging a spill while Reload is fetching another lobs nothing, and Reload goes on" {
  set_time_limit(10m)
  you = with_four_dragged_down()
  you.tab.press("r")
  wait(333ms)
  drag_a_spill_to_basil(you)
  wait(10s)
  reloaded = you.crossing(meadow)
  expect you.moves() == "0 moves" and reloaded.arcs.is_empty()
  expect loads(reloaded) == [11, 10, 10, 10] and you.roll_call().contains("Agnes sits")
}

test "page: dragging a spill just after tapping another does nothing, until the hand is idle" {
  set_time_limit(10m)
  you = with_four_dragged_down()
  you.drag(you.pixel(1000, 548), you.pixel(1000, 548))
  wait(250ms)
  drag_a_spill_to_basil(you)
  wait(2s)
  before = you.crossing(meadow)
  expect you.moves() == "0 moves" and before.arcs.is_empty()
  expect you.news() == "3 potatoes have spilled." and you.tab.is_enabled("Undo")

  spill = before.cargo.spill_nearest(you.pixel(1160, 535)) else panic("nothing has spilled")
  drag_a_spill_to_basil(you)
  wait(2s)
  expect you.crossing(meadow).cargo.manifest.places[spill] == :on(1) and you.moves() == "0 moves"
}

type Chore = nothing | reloading | fetching_a_tap | handing_along | dropping

fn begin(you: Player, start: Crossing, chore: Chore) {
  spill = start.cargo.potatoes[35].position
  match chore {
    :nothing => return
    :reloading => {
      you.tab.press("r")
      wait(200ms)
    }
    :fetching_a_tap => you.drag(spill, spill)
    :handing_along => you.tab.press("a")
    :dropping => you.drag(spill, xy(-672.0, -400.0))
  }
}

test "page: a press on any spill carries it if the hand is empty, and otherwise does nothing" {
  set_time_limit(10m)
  (chore, tool) = (each(Chore.all), each(Tool.all))

  // Agnes sits, so there's a potato to lob. Derek's 39 and 35 lie in view, and his 31 is out of it.
  start = with_dereks_spills([340.0, 240.0, 1200.0], is_spare_aboard: true)
  player = Player()
  for (potato, is_finger) in [(39, true), (35, false), (31, false)] {
    you = player.resuming(meadow, start)
    you.tab.click(tool.label)
    begin(you, start, chore)
    before = you.crossing(meadow)
    expect (before.hand is none) == (chore == :nothing)

    // This may be the very spill that the hand has just gone for.
    spill = you.camera.shown_at(before.cargo.potatoes[potato].position)
    sky = xy(-224.0, -500.0)
    if is_finger { you.swipe(spill, sky) } else { you.drag(spill, sky) }
    after = you.crossing(meadow)
    expect after.arcs.is_empty() and after.moves() == 0
    expect if before.hand is none { after.hand?.potato == potato } else { after == before }
  }
}
