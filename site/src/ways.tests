// Ready-packed and hand-packed crossings, side by side.
import test_tabs { becomes_true, css, wait }
import ./player { Player, cloth }
import ./rules/crossing { Crossing, SavedCrossing }
import ./rules/packer { carefully_packed, ready_to_lob }
import ./rules/passes { Pass, Route }
import ./rules/samples { by_hand, throw_from, wait_seconds }
import ./rules/trail { Way }
import ./rules/vector { xy }

with test_tabs

const meadow_by_hand = Route { pass: :meadow, way: :hand_packed }

// The page stored this before there were two ways.
const old_low_wood: [u8] = embed "old_low_wood.json"

test "each route has a name of its own, and reads back from it" {
  route = Route { pass: each(Pass.all), way: each(Way.all) }
  expect Route.from_name(route.name()) == route
  expect Route.from_name("{route.name()}/") is none
}

test "page: old saves are ready-packed, and a hand-packed crossing leaves them alone" {
  set_time_limit(5m)
  you = Player()
  you.choose(:low_wood)
  you.tab.store(:local, "logbook", `{"fewest_moves":{"meadow":8}}`)
  you.tab.store(:local, "crossing/low_wood", old_low_wood.utf8_lossy())
  you.reload_page()
  ready: (Pass, Text) = (:low_wood, "Under way: 2 moves, 19% across")
  expect (you.trail(), you.way(), you.moves()) == ("The Low Wood", "Ready-packed", "2 moves")
  expect you.marks() == [ready] and you.bests(:ready_packed) == ["Best 8, par 8"]
  expect you.marks(way: :hand_packed) == [] and you.bests(:hand_packed) == []

  you.choose(:low_wood, way: :hand_packed)
  left = you.tab.stored(:local, "crossing/low_wood")
  empty = "Agnes stands with 0 of 10. Derek stands with 0 of 10. Fausto stands with 0 of 10. "
    + "Eulalia stands with 0 of 10."
  expect you.roll_call().contains(empty) and you.moves() == "0 moves"
  expect you.news() == "The herd is tied, with 41 potatoes to pack."
  expect you.tab.attribute("Restack", "aria-pressed") == "true"
  start = Crossing(by_hand(:low_wood))
  for potato in 38..41 {
    you.watching(start).drag(start.cargo.potatoes[potato].position, xy(-224.0, -150.0))
    wait(1s)
  }

  you.reload_page()
  expect (you.trail(), you.way(), you.moves()) == ("The Low Wood", "Hand-packed", "0 moves")
  expect you.roll_call().contains("Derek stands with 3 of 10.") and you.is_tied()
  expect you.tab.attribute("Restack", "aria-pressed") == "true"
  expect you.marks() == [ready]
  expect you.marks(way: :hand_packed) == [(:low_wood, "Under way: 0 moves, 0% across")]

  you.start_over()
  expect you.way() == "Hand-packed" and you.roll_call().contains(empty)
  expect you.marks() == [ready] and you.marks(way: :hand_packed) == []
  expect you.tab.stored(:local, "crossing/low_wood") == left

  // With that one no longer under way, the page opens as it always has.
  you.reload_page()
  expect (you.trail(), you.way()) == ("The Windy Gap", "Ready-packed")
}

// Whether there's red rope in the air between the leader's neck and the post.
fn shows_rope(you: Player) -> Bool {
  any y in 140..200 {
    color = you.color(xy(160.0, F64(-y)))
    color.r > color.g + 70
  }
}

test "page: the herd stays tied under a potato that rolls off, until the first lob" {
  set_time_limit(5m)
  start = carefully_packed(:meadow)
  you = Player().resuming(meadow_by_hand, start)
  nose = start.herd.llamas[0].head() + xy(26.0, 0.0)
  you.drag(start.cargo.potatoes[40].position, nose)
  expect becomes_true(3s, () => you.news() == "A potato is loose, but the herd is tied.")
  wait(3s)
  spilled = you.crossing(meadow_by_hand)
  expect spilled.herd.march.distance == 0 and spilled.cargo.manifest.places[40] == :spilled
  you.drag(spilled.cargo.potatoes[40].position, xy(-224.0, -150.0))
  wait(3s)
  expect you.news() == "Basil has counted 11, and has sat down." and you.moves() == "0 moves"
  expect you.is_tied() and shows_rope(you)

  you.tab.click("Lob")
  you.tab.press_in(cloth(), "space")
  wait(100ms)
  expect not you.is_tied() and not shows_rope(you)
  wait(4s)
  expect you.percent() > 10 and you.moves() == "1 move"
  you.reload_page()
  expect you.tab.attribute("Lob", "aria-pressed") == "true"
  for key in ["t", "down", "space"] { you.tab.press(key) }

  expect you.moves() == "2 moves" and not you.is_tied()
}

// The first lob has bounced off Basil's mound, which is where Reload will put it again.
fn with_a_shedding_pile() -> Crossing {
  var crossing = ready_to_lob(:meadow, second: (:mound, 20))
  expect throw_from(edit crossing, 0, xy(-40.0, -400.0))
  wait_seconds(edit crossing, 10.0)
  crossing
}

test "page: Reload gives up on a pile that sheds, and a move that can't be stored is warned of" {
  set_time_limit(5m)
  you = Player().resuming(meadow_by_hand, with_a_shedding_pile())
  expect you.news() == "1 potato has spilled." and you.moves() == "1 move"
  you.tab.key_down("r")
  for _ in 0..8 {
    wait(1s)
    you.tab.key_repeat("r")
  }

  you.tab.key_up("r")
  expect you.news() == "Reload has given up." and you.moves() == "2 moves"
  expect you.crossing(meadow_by_hand).cargo.manifest.count(:spilled) == 1 and you.warnings() == []

  you.tab.set_storage_full(true)
  you.tab.click("Reload")
  wait(100ms)
  expect you.news() == "A potato in the hand fools nobody."
  wait(6s)
  expect you.moves() == "3 moves"
  expect you.warnings()
    == ["The browser won't store this crossing. It will be lost if you close the page."]

  you.tab.set_storage_full(false)
  for key in ["s", "space"] { you.tab.press(key) }

  expect you.moves() == "4 moves" and you.warnings() == []
}
