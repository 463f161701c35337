import test_tabs { css, wait }
import ../player { Player }
import ../rules/packer { ready_to_lob }
import ../rules/samples { meadow_by_hand }
import ../rules/vector { Vector, xy }
import ./tools { Tool }

with test_tabs

// This presses whatever is at that point of the window.
fn click_at(you: Player, point: Vector, is_finger: Bool = false) {
  front = css(if you.tab.count(css("dialog")) > 0 { "dialog" } else { "main" })
  box = you.tab.bounding_box(front)
  if is_finger {
    you.tab.finger_down(front, point.x - box.x, point.y - box.y)
    you.tab.finger_up()
  } else {
    you.tab.point_at(front, point.x - box.x, point.y - box.y)
    you.tab.pointer_down()
    you.tab.pointer_up()
  }
}

fn double_click_at(you: Player, point: Vector, is_finger: Bool = false) {
  click_at(you, point, is_finger: is_finger)
  wait(100ms)
  expect you.tab.count(css("dialog")) == 0
  click_at(you, point, is_finger: is_finger)
}

fn middle_of(you: Player, target: Str) -> Vector {
  box = you.tab.bounding_box(target)
  xy(box.x + box.width / 2.0, box.y + box.height / 2.0)
}

test "page: a double click or tap on a trail lobs nothing, and a later click lobs as usual" {
  set_time_limit(10m)
  is_phone = each(false, true)
  you = if is_phone { Player.at_full_rate(width: 390, height: 800) } else { Player.at_full_rate() }
  you.tab.press("r")
  wait(2s)
  you.tab.click("Trails")
  point = if is_phone { middle_of(you, "The Home Meadow, Ready-packed") } else { xy(689.0, 181.0) }
  double_click_at(you, point, is_finger: is_phone)
  wait(5s)
  expect you.moves() == "0 moves" and you.roll_call().contains("Agnes sits with 11 of 10.")
  click_at(you, point, is_finger: is_phone)
  expect you.moves() == "1 move"
}

test "page: a double click on Hand-packed leaves the herd tied, and remembers no packing" {
  set_time_limit(10m)
  player = Player()
  player.tab.resize(1280, 720)
  you = player.resuming(meadow_by_hand, ready_to_lob(:meadow)).at_frame_rate(60)
  for button in ["Lob", "Trails"] { you.tab.click(button) }

  double_click_at(you, middle_of(you, "The Home Meadow, Hand-packed"))
  wait(5s)
  expect you.moves() == "0 moves" and you.is_tied()
  expect you.tab.stored(:local, "packing/meadow/hand_packed") is none
}

// Every way in which a pointer can close a dialog. The finish's dialog opens by itself.
table Exit       | opener: Str?  | button: Str? {
  same_trail     | "Trails"      | "The Home Meadow, Ready-packed"
  other_trail    | "Trails"      | "The Gorge, Ready-packed"
  close_trails   | "Trails"      | "Close"
  outside_trails | "Trails"      | none
  close_help     | "How to play" | "Close"
  outside_help   | "How to play" | none
  keep_going     | "Start over"  | "Keep going"
  start_over     | "Start over"  | "Yes, start over"
  cross_again    | none          | "Cross again"
  next_trail     | none          | "Next trail"
}

// The window is tall, so that every button of every dialog is over the cloth.
fn facing(exit: Exit) -> Player {
  you = if exit.opener is none { Player.about_to_finish(:meadow) } else { Player() }
  you.tab.resize(1000, 1400)
  if exit.opener is some(opener) {
    you.load_up()
    you.tab.click(opener)
  } else {
    wait(3s)
  }

  you
}

// Wherever this starts, it lobs a potato that's been chosen, and sets down one that's being held.
fn stroke_from(you: Player, point: Vector, is_finger: Bool) {
  if is_finger {
    you.tab.finger_down(css("main"), point.x, point.y)
    you.tab.finger_move(css("main"), 500.0, 600.0)
    you.tab.finger_up()
  } else {
    you.tab.point_at(css("main"), point.x, point.y)
    you.tab.pointer_down()
    you.tab.point_at(css("main"), 500.0, 600.0)
    you.tab.pointer_up()
  }
}

fn is_holding(you: Player) -> Bool { you.news() == "A potato in the hand fools nobody." }

test "page: however a dialog is clicked shut, the second press does nothing, but keys and a later press play" {
  set_time_limit(10m)
  (exit, tool) = (each(Exit.all), each(Tool.all))
  is_finger = (Int(exit) + Int(tool)) % 2 == 0
  you = facing(exit)
  point = exit.button.map(button => middle_of(you, button)) else xy(20.0, 300.0)
  click_at(you, point, is_finger: is_finger)
  wait(300ms)
  for key in if tool == :lob { ["s", "s"] } else { ["t", "space"] } { you.tab.press(key) }

  expect is_holding(you) == (tool == :restack)
  stroke_from(you, point + xy(10.0, 10.0), is_finger)
  wait(2s)
  expect you.moves() == "0 moves" and is_holding(you) == (tool == :restack)

  stroke_from(you, point, is_finger)
  wait(2s)
  expect you.moves() == (if tool == :lob { "1 move" } else { "0 moves" }) and not is_holding(you)
}

test "page: the second click doesn't press a button that was behind the dialog, but a key can" {
  set_time_limit(5m)
  you = Player()
  you.load_up()
  undo = middle_of(you, "Undo")
  you.tab.click("Trails")
  double_click_at(you, undo, is_finger: each(false, true))
  expect you.news() == "Agnes has counted 11, and has sat down."
  you.tab.press_in("Undo", "enter")
  expect you.news() == "One potato is left over."
}

test "page: a click lobs at once if it's far from the one that closed Trails, or Escape closed it" {
  set_time_limit(10m)
  (is_escaping, x, moves) =
    each((false, 729.0, "0 moves"), (false, 749.0, "1 move"), (true, 689.0, "1 move"))
  you = Player.at_full_rate()
  you.tab.press("r")
  wait(2s)
  you.tab.click("Trails")
  if is_escaping { you.tab.press("escape") } else { click_at(you, xy(689.0, 181.0)) }
  wait(100ms)
  click_at(you, xy(x, 181.0))
  expect you.moves() == moves
}
