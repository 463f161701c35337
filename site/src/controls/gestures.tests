import test_tabs { wait }
import ../player { Player, cloth, spare_potato }
import ../rules/crossing { Crossing }
import ../rules/passes { Pass }

with test_tabs

// The top of Agnes's pile while she's sitting, and the peak of a lob from there that Basil catches.
const agnes_pile = xy(0.0, -185.0)
const overhead = xy(0.0, -570.0)

test "page: dragging the spare potato onto a llama sits it down" {
  set_time_limit(120s)
  you = Player()
  expect you.news() == "One potato is left over."
  you.drag(spare_potato, xy(-224.0, -150.0))
  wait(2s)
  expect you.news() == "Basil has counted 11, and has sat down."
  expect you.roll_call()
    == "Embroidered llamas. Agnes stands with 10 of 10. Basil sits with 11 of 10. "
      + "Consuelo stands with 10 of 10. Derek stands with 10 of 10."
  expect you.moves() == "0 moves" and you.percent() == 0 and you.tab.is_disabled("Reload")
}

test "page: a flick gets the herd walking until the potato lands" {
  set_time_limit(120s)
  you = Player()
  you.load_up()
  you.drag(agnes_pile, overhead)
  wait(1s)
  expect you.news() == "Nobody is carrying it. The herd strolls on."
  wait(2s)
  expect you.news() == "Basil has counted 11, and has sat down."

  // They've walked about 200 of the meadow's 1,300.
  expect you.percent() == 15 and you.moves() == "1 move"
}

test "page: a double click lobs once, and Reload fetches the spill" {
  set_time_limit(120s)
  you = Player()
  you.load_up()
  you.point(xy(200.0, -400.0))
  you.tab.double_click(cloth())
  wait(3s)
  expect you.news() == "1 potato has spilled." and you.moves() == "1 move"
  you.tab.click("Reload")
  wait(2s)
  expect you.news() == "Agnes has counted 11, and has sat down." and you.moves() == "2 moves"
}

test "page: bringing the pointer back down calls a lob off" {
  set_time_limit(120s)
  you = Player()
  you.load_up()
  you.hold(agnes_pile, overhead)
  you.point(agnes_pile)
  you.tab.pointer_up()
  wait(500ms)
  expect you.moves() == "0 moves"
}

test "page: restacking moves a potato, and never lobs one" {
  set_time_limit(120s)
  you = Player()
  you.drag(spare_potato, spare_potato)
  wait(2s)
  you.tab.click("Restack")
  you.drag(overhead, overhead)
  you.drag(xy(-672.0, -210.0), xy(-448.0, -150.0))
  wait(2s)
  expect you.roll_call().ends_with("Consuelo sits with 11 of 10. Derek stands with 9 of 10.")
  you.tab.click("Lob")
  expect you.tab.screen().contains("Derek has room, so fill that basket first.")
  expect you.moves() == "0 moves"
}

test "page: a second finger is ignored, and an interrupted drag puts its potato on a llama" {
  set_time_limit(120s)
  you = Player()
  (start, sky) = (you.on_screen(spare_potato), you.on_screen(xy(300.0, -500.0)))
  you.tab.finger_down(cloth(), start.x, start.y)
  you.tab.finger_move(cloth(), sky.x, sky.y)
  you.tab.finger_down(cloth(), 100.0, 100.0, finger: 2)
  you.tab.finger_up(finger: 2)
  wait(2s)
  expect you.news() == "A potato in the hand fools nobody."
  you.tab.cancel_touch()
  wait(2s)
  expect you.news() == "Agnes has counted 11, and has sat down." and you.percent() == 0
}

test "page: Reload fills every basket before it gives anyone the extra potato" {
  set_time_limit(5m)
  you = Player()
  you.tab.click("Restack")
  packed = Crossing(Pass.meadow.trail()).cargo
  for llama in 0..3 {
    top = packed.top_of_pile(llama) else panic("every basket starts full")
    you.drag(packed.potatoes[top].position, xy(240.0 + 50.0 * F64(llama), 0.0))
    wait(1s)
  }

  you.tab.set_frame_rate(60)
  you.tab.click("Reload")
  wait(4s)
  expect you.roll_call().contains("11 of 10") and not you.roll_call().contains("9 of 10")
}

test "page: a touch that's canceled while it's aiming lobs nothing, and the next one lobs" {
  set_time_limit(10m)
  you = Player.at_full_rate()
  you.tab.press("r")
  wait(2s)
  (from, to) = (you.pixel(689, 300), you.pixel(689, 181))
  you.tab.finger_down(cloth(), you.on_screen(from).x, you.on_screen(from).y)
  you.tab.finger_move(cloth(), you.on_screen(to).x, you.on_screen(to).y)
  you.tab.cancel_touch()
  wait(2s)
  expect you.moves() == "0 moves" and you.roll_call().contains("Agnes sits with 11 of 10.")
  expect you.tab.is_enabled("Undo")
  you.swipe(from, to)
  expect you.moves() == "1 move"
}
