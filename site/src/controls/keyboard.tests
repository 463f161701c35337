import test_tabs { role, wait }
import ../player { Player, cloth }
import ../rules/crossing { Crossing }
import ../rules/passes { Pass }
import ../rules/samples { top_potato }
import ../rules/vector { Vector, polar, xy }

with test_tabs

test "page: the keys alone can load, restack, aim and lob" {
  set_time_limit(120s)
  you = Player()
  you.tab.press("r")
  wait(2s)
  you.tab.press("d")
  expect you.news() == "Agnes has counted 11, and has sat down."
  you.tab.press("a")
  wait(2s)
  expect you.news() == "Basil has counted 11, and has sat down."

  // Straight up would reach Consuelo. Nine nudges move the landing back by one more llama.
  you.tab.key_down("left")
  for _ in 0..8 { you.tab.key_repeat("left") }

  you.tab.key_up("left")
  you.tab.press("space")
  wait(2500ms)
  expect you.news() == "Derek has counted 11, and has sat down." and you.moves() == "1 move"
}

test "page: the keys can take from a pile whose llama is standing" {
  set_time_limit(120s)
  you = Player()
  for key in ["s", "s", "d"] { you.tab.press(key) }

  wait(1s)
  expect you.roll_call().contains("Agnes sits with 11 of 10. Basil stands with 9 of 10.")
}

test "page: Space on a button presses the button, and lobs nothing" {
  set_time_limit(120s)
  you = Player()
  you.load_up()
  you.tab.press_in("How to play", "space")
  expect you.tab.is_visible(role(:dialog, "How to play")) and you.moves() == "0 moves"
}

test "page: no move that's refused changes what the next one does" {
  set_time_limit(5m)
  (first, refused) = each(("space", "space"), ("a", "a"), ("a", "d"))
  you = Player()
  you.load_up()
  for key in [first, "s", "s", "s", refused] { you.tab.press_in(cloth(), key) }

  wait(1s)
  expect you.roll_call().contains("Consuelo stands with 10 of 10.")
  you.tab.press(each("space", "a"))
  expect you.roll_call().contains("Consuelo stands with 9 of 10.")
}

test "page: Space lobs once the Reload button has done its work" {
  set_time_limit(120s)
  you = Player()
  you.tab.press_in("Reload", "enter")
  wait(2s)
  you.tab.press("space")
  expect you.moves() == "1 move"
}

fn press_times(you: Player, key: Str, times: Int) {
  for _ in 0..times { you.tab.press(key) }
}

test "page: the keys can pull out a buried potato, and set it down anywhere" {
  set_time_limit(120s)
  you = Player()
  you.tab.press_in("Restack", "enter")

  // The pin starts at the rim of Agnes's basket.
  press_times(you, "down", 4)
  you.tab.press("space")
  expect you.news() == "A potato in the hand fools nobody."
  press_times(you, "right", 22)
  you.tab.press("space")
  wait(2s)
  expect you.news() == "2 potatoes have spilled."
}

// Which of the points on a small circle are dark, which shows how a potato there is turned.
fn outline(you: Player, center: Vector) -> List<Bool> {
  wait(500ms)
  List.filled_by(12, i => you.color(center + polar(16.0, 0.52 * F64(i))).b < 150)
}

test "page: the keys restack just as the pointer does" {
  set_time_limit(5m)
  (from, lefts, notches) = each((xy(-30.0, -215.0), 16, 4), (xy(-672.0, -155.0), 0, -4))
  to = from + xy(-12.0 * F64(lefts), -300.0)
  you = Player()
  you.tab.click("Restack")
  you.hold(from, to)
  unturned = outline(you, to)
  you.tab.scroll_by(cloth(), 0.0, 100.0 * F64(notches))
  you.point(to)
  turned = outline(you, to)
  you.tab.pointer_up()
  wait(3s)
  by_pointer = you.roll_call()

  you.start_over()
  you.tab.press("t")
  you.point(from)
  you.tab.press("space")
  press_times(you, "left", lefts)
  press_times(you, "up", 15)
  press_times(you, if notches > 0 { "e" } else { "q" }, notches.abs())
  expect outline(you, to) == turned and turned != unturned
  you.tab.press("space")
  wait(3s)
  expect you.roll_call() == by_pointer
}

test "page: the keys can lob a potato that isn't the highest in its pile" {
  set_time_limit(120s)
  you = Player()
  packed = Crossing(Pass.meadow.trail())
  highest = packed.cargo.potatoes[top_potato(packed, 0)].position
  skin = you.color(highest)
  for key in ["s", "w", "space"] { you.tab.press(key) }

  wait(200ms)
  expect you.color(highest) == skin
  expect you.roll_call().contains("Agnes stands with 9 of 10.")
}

test "page: the pointer can put down a potato that the keys picked up" {
  set_time_limit(120s)
  you = Player()
  for key in ["t", "space"] { you.tab.press(key) }

  you.drag(xy(0.0, -500.0), xy(-224.0, -150.0))
  wait(2s)
  expect you.news() == "One potato is left over."
  expect you.roll_call().contains("Agnes stands with 9 of 10. Basil sits with 11 of 10.")
}
