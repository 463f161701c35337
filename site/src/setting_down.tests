// Where a potato goes when it's let go.
import random
import test_tabs { wait }
import ./player { Player, cloth }
import ./rules/crossing { Crossing }
import ./rules/passes { Route }
import ./rules/samples { loads, meadow, meadow_by_hand, top_potato }
import ./rules/vector { Vector, xy }

with test_tabs

fn loads_after_settling(you: Player) -> List<Int> {
  wait(2s)
  settled = you.crossing(meadow_by_hand)
  expect settled.hand is none and settled.moves() == 0
  loads(settled)
}

type Handling = up_and_back | wheel | key | tap

test "page: a potato that's brought back or turned stays with Agnes, and a tapped one goes to Basil" {
  set_time_limit(10m)
  handling = each(Handling.all)
  you = Player.with_agnes_carrying(3)
  you.tab.press("c")
  wait(100ms)
  top = you.pixel(717, 446)
  you.hold(top, if handling == :up_and_back { you.pixel(717, 340) } else { top })
  wait(300ms)
  match handling {
    :up_and_back => you.point(top)
    :wheel => you.tab.scroll_by(cloth(), 0.0, 100.0)
    :key => you.tab.press("e")
    :tap => {}
  }

  you.tab.pointer_up()
  expect loads_after_settling(you) == if handling == :tap { [2, 1, 0, 0] } else { [3, 0, 0, 0] }
}

test "page: in the close-up, a potato that's dragged up and brought back leaves the hand" {
  set_time_limit(10m)
  player = Player.with_agnes_carrying(3)
  start = player.crossing(meadow_by_hand)
  you = player.looking_at(start, 0)
  top = start.cargo.potatoes[top_potato(start, 0)].position
  you.hold(top, top - xy(0.0, 100.0))
  wait(300ms)
  you.point(top)
  you.tab.pointer_up()
  expect loads_after_settling(you) == [3, 0, 0, 0]
}

// The keys that lead up to a press. In Lob it's on the spill, and otherwise on Agnes's top potato.
table Setting   | keys: List<Str> {
  lob           | []
  restack       | ["t"]
  close_up      | ["c"]
  lifted_by_key | ["t"]
}

// What may happen between a press and its release. A tremble and a sideways scroll are nothing.
type Stroke = tremble | scroll_sideways | stray | wheel | turn_left | turn_right

// Returns how far that turns the potato.
fn make(you: Player, stroke: Stroke, start: Vector) -> F64 {
  match stroke {
    :tremble => you.point(start + xy(4.0, -4.0) / you.camera.scale)
    :scroll_sideways => you.tab.scroll_by(cloth(), 100.0, 0.0)
    :stray => you.point(start + xy(0.0, -10.0) / you.camera.scale)
    :wheel => you.tab.scroll_by(cloth(), 0.0, 100.0)
    :turn_left => you.tab.press("q")
    :turn_right => you.tab.press("e")
  }

  match stroke {
    :wheel | :turn_right => 1.0 / 3.0
    :turn_left => -1.0 / 3.0
    else => 0.0
  }
}

test "page: a potato is set down where it's let go, unless it was neither dragged nor turned" {
  set_time_limit(10m)
  setting = each(Setting.all)
  start = Crossing(meadow.trail())
  player = Player()
  potato = if setting == :lob { 40 } else { top_potato(start, 0) }
  spot = start.cargo.potatoes[potato].position
  var rng = random.new(Int(setting)), taps = 0
  for _ in 0..12 {
    player.tab.click("Lob")
    for key in setting.keys { player.tab.press_in(cloth(), key) }

    wait(100ms)
    you = if setting == :close_up { player.looking_at(start, 0) } else { player }
    strokes = List.filled_by(rng.below(4), _ => Stroke.all[rng.below(Stroke.all.size)])
    you.point(spot)
    if setting == :lifted_by_key { you.tab.press("space") }
    you.tab.pointer_down()
    var angle = start.cargo.potatoes[potato].angle
    for stroke in strokes { angle += make(you, stroke, spot) }

    you.point(spot)
    you.tab.pointer_up()
    errand = you.errand(meadow)
    if strokes.all(stroke => stroke is :tremble | :scroll_sideways) {
      taps += 1
      expect if setting == :close_up {
        errand is some(:hold_at(_))
      } else {
        errand is some(:pack_on(_))
      }
    } else {
      expect errand is some(:drop_at(point)) and point.distance_to(spot) < 1.0
    }

    expect you.crossing(meadow).cargo.potatoes[potato].angle.is_near(angle, 0.05)
    you.tab.press("u")
  }

  expect 0 < taps < 9
}

test "page: a click sets down a potato that the keys lifted and turned, and the next is a plain tap" {
  set_time_limit(5m)
  start = Crossing(meadow.trail())
  you = Player()
  spot = start.cargo.potatoes[top_potato(start, 0)].position
  you.tab.press("t")
  for keys in [["space", "e"], ["space"]] {
    you.point(spot)
    for key in keys { you.tab.press(key) }

    you.drag(spot, spot)
    expect (you.errand(meadow) is some(:drop_at(_))) == keys.has("e")
    you.tab.press("u")
  }
}

test "page: choosing Lob closes the close-up, and sends a held potato to the llama with most room" {
  set_time_limit(10m)
  you = Player.with_agnes_carrying(1)
  you.tab.press("f")
  wait(1s)
  you.tab.press("t")
  expect you.tab.attribute("Close-up", "aria-pressed") == "false"
  wait(3s)
  expect loads(you.crossing(meadow_by_hand)) == [1, 1, 0, 0] and you.moves() == "0 moves"
  you.tab.press("u")
  expect loads(you.crossing(meadow_by_hand)) == [1, 0, 0, 0]
}

test "page: a held potato follows the pointer, and waits over the basket while that's on a button" {
  set_time_limit(10m)
  player = Player.with_agnes_carrying(0)
  player.tab.press("f")
  you = player.looking_at(Crossing(meadow_by_hand.trail()), 0)
  you.point(you.pixel(150, 200))
  wait(1s)
  away = you.crossing(meadow_by_hand)
  potato = away.hand?.potato else panic("nothing was fetched")
  expect away.cargo.potatoes[potato].position.distance_to(you.pixel(150, 200)) < 1.0

  you.tab.hover("Turn it right")
  wait(1s)
  position = you.crossing(meadow_by_hand).cargo.potatoes[potato].position
  rim = away.herd.llamas[0].rim()
  expect position.x.is_near(rim.x, 1.0) and position.y < rim.y
  expect you.errand(meadow_by_hand) is some(:hold_at(_))
  you.tab.press("space")
  expect loads_after_settling(you) == [1, 0, 0, 0]
}

test "page: a click sets down a potato that the keys lifted, if an earlier press has dragged it" {
  set_time_limit(5m)
  start = Crossing(meadow.trail())
  you = Player()
  spot = start.cargo.potatoes[top_potato(start, 0)].position
  you.tab.press("t")

  // This press starts in the empty sky, so letting go of it leaves the potato in the hand.
  you.hold(xy(0.0, -500.0), spot)
  you.tab.press("space")
  you.tab.pointer_up()
  expect you.errand(meadow) is some(:hold_at(_))
  you.drag(spot, spot)
  expect you.errand(meadow) is some(:drop_at(_))
}
