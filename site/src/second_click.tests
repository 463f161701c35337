import test_tabs { css, wait }
import ./player { Player }
import ./rules/packer { ready_to_lob }
import ./rules/passes { Route }
import ./rules/vector { Vector, xy }

with test_tabs

const meadow_by_hand = Route { pass: :meadow, way: :hand_packed }

// This presses whatever is at that point of the window.
fn click_at(you: Player, point: Vector, is_finger: Bool = false) {
  front = css(if you.tab.count(css("dialog")) > 0 { "dialog" } else { "main" })
  box = you.tab.bounding_box(front)
  if is_finger {
    you.tab.finger_down(front, point.x - box.x, point.y - box.y)
    you.tab.finger_up()
  } else {
    you.tab.point_at(front, point.x - box.x, point.y - box.y)
    you.tab.pointer_down()
    you.tab.pointer_up()
  }
}

fn double_click_at(you: Player, point: Vector, is_finger: Bool = false) {
  click_at(you, point, is_finger: is_finger)
  wait(100ms)
  expect you.tab.count(css("dialog")) == 0
  click_at(you, point, is_finger: is_finger)
}

fn middle_of(you: Player, target: Str) -> Vector {
  box = you.tab.bounding_box(target)
  xy(box.x + box.width / 2.0, box.y + box.height / 2.0)
}

test "page: a double click or tap on a trail lobs nothing, and a later click lobs as usual" {
  set_time_limit(10m)
  is_phone = each(false, true)
  you = if is_phone { Player.at_full_rate(width: 390, height: 800) } else { Player.at_full_rate() }
  you.tab.press("r")
  wait(2s)
  you.tab.click("Trails")
  point = if is_phone { middle_of(you, "The Home Meadow, Ready-packed") } else { xy(689.0, 181.0) }
  double_click_at(you, point, is_finger: is_phone)
  wait(5s)
  expect you.moves() == "0 moves" and you.roll_call().contains("Agnes sits with 11 of 10.")
  click_at(you, point, is_finger: is_phone)
  expect you.moves() == "1 move"
}

test "page: a double click on Hand-packed leaves the herd tied, and remembers no packing" {
  set_time_limit(10m)
  you = Player.at_full_rate().resuming(meadow_by_hand, ready_to_lob(:meadow))
  you.tab.set_frame_rate(60)
  for button in ["Lob", "Trails"] { you.tab.click(button) }

  double_click_at(you, middle_of(you, "The Home Meadow, Hand-packed"))
  wait(5s)
  expect you.moves() == "0 moves" and you.is_tied()
  expect you.tab.stored(:local, "packing/meadow/hand_packed") is none
}
