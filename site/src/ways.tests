// Ready-packed and hand-packed crossings, side by side.
import json
import test_tabs { becomes_true, css, wait }
import ./player { Player, cloth }
import ./rules/crossing { Crossing, SavedCrossing }
import ./rules/drover
import ./rules/packer { Shape, carefully_packed, ready_to_lob, showpiece, with_a_shedding_pile }
import ./rules/passes { Pass, Route }
import ./rules/samples { by_hand, meadow_by_hand, throw_from, wait_seconds }
import ./rules/trail { Way }
import ./rules/vector { xy }

with test_tabs

// The page stored this before there were two ways.
const old_low_wood: [u8] = embed "old_low_wood.json"

test "each route has a name of its own, and reads back from it" {
  route = Route { pass: each(Pass.all), way: each(Way.all) }
  expect Route.from_name(route.name()) == route
  expect Route.from_name("{route.name()}/") is none
}

test "page: old saves are ready-packed, and a hand-packed crossing leaves them alone" {
  set_time_limit(5m)
  you = Player()
  you.choose(:low_wood)
  you.tab.store(:local, "logbook", `{"fewest_moves":{"meadow":8}}`)
  you.tab.store(:local, "crossing/low_wood", old_low_wood.utf8_lossy())
  you.reload_page()
  ready: (Pass, Text) = (:low_wood, "Under way: 2 moves, 19% across")
  expect (you.trail(), you.way(), you.moves()) == ("The Low Wood", "Ready-packed", "2 moves")
  expect you.under_way() == [ready] and you.bests(:ready_packed) == ["Best 8, par 8"]
  expect you.under_way(way: :hand_packed) == [] and you.bests(:hand_packed) == []

  you.choose(:low_wood, way: :hand_packed)
  left = you.tab.stored(:local, "crossing/low_wood")
  empty = "Agnes stands with 0 of 10. Derek stands with 0 of 10. Fausto stands with 0 of 10. "
    + "Eulalia stands with 0 of 10."
  expect you.roll_call().contains(empty) and you.moves() == "0 moves"
  expect you.news() == "The herd is tied, with 41 potatoes to pack."
  expect you.tab.attribute("Restack", "aria-pressed") == "true"
  start = Crossing(by_hand(:low_wood))
  for potato in 38..41 {
    you.watching(start).drag(start.cargo.potatoes[potato].position, xy(-224.0, -150.0))
    wait(1s)
  }

  you.reload_page()
  expect (you.trail(), you.way(), you.moves()) == ("The Low Wood", "Hand-packed", "0 moves")
  expect you.roll_call().contains("Derek stands with 3 of 10.") and you.is_tied()
  expect you.tab.attribute("Restack", "aria-pressed") == "true"
  expect you.under_way() == [ready]
  expect you.under_way(way: :hand_packed) == [(:low_wood, "Under way: 0 moves, 0% across")]

  you.start_over()
  expect you.way() == "Hand-packed" and you.roll_call().contains(empty)
  expect you.under_way() == [ready] and you.under_way(way: :hand_packed) == []
  expect you.tab.stored(:local, "crossing/low_wood") == left

  // With that one no longer under way, the page opens as it always has.
  you.reload_page()
  expect (you.trail(), you.way()) == ("The Windy Gap", "Ready-packed")
}

// Whether there's red rope in the air between the leader's neck and the post.
fn shows_rope(you: Player) -> Bool {
  any y in 140..200 {
    color = you.color(xy(160.0, F64(-y)))
    color.r > color.g + 70
  }
}

test "page: the herd stays tied under a potato that rolls off, until the first lob" {
  set_time_limit(5m)
  start = carefully_packed(:meadow)
  you = Player().resuming(meadow_by_hand, start)
  nose = start.herd.llamas[0].head() + xy(26.0, 0.0)
  you.drag(start.cargo.potatoes[40].position, nose)
  expect becomes_true(3s, () => you.news() == "A potato is loose, but the herd is tied.")
  wait(3s)
  spilled = you.crossing(meadow_by_hand)
  expect spilled.herd.march.distance == 0 and spilled.cargo.manifest.places[40] == :spilled
  you.drag(spilled.cargo.potatoes[40].position, xy(-224.0, -150.0))
  wait(3s)
  expect you.news() == "Basil has counted 11, and has sat down." and you.moves() == "0 moves"
  expect you.is_tied() and shows_rope(you)

  you.tab.click("Lob")
  you.tab.press_in(cloth(), "space")
  wait(100ms)
  expect not you.is_tied() and not shows_rope(you)
  wait(4s)
  expect you.percent() > 10 and you.moves() == "1 move"
  you.reload_page()
  expect you.tab.attribute("Lob", "aria-pressed") == "true"
  for key in ["t", "down", "space"] { you.tab.press(key) }

  expect you.moves() == "2 moves" and not you.is_tied()
}

test "page: Reload gives up on a pile that sheds, and a move that can't be stored is warned of" {
  set_time_limit(5m)
  you = Player().resuming(meadow_by_hand, with_a_shedding_pile())
  expect you.news() == "1 potato has spilled." and you.moves() == "1 move"
  you.tab.key_down("r")
  for _ in 0..8 {
    wait(1s)
    you.tab.key_repeat("r")
  }

  you.tab.key_up("r")
  expect you.news() == "1 potato is down, and Reload has given up." and you.moves() == "2 moves"
  expect you.crossing(meadow_by_hand).cargo.manifest.count(:spilled) == 1 and you.warnings() == []

  you.tab.set_storage_full(true)
  you.tab.click("Reload")
  wait(100ms)
  expect you.news() == "A potato in the hand fools nobody."
  wait(6s)
  expect you.moves() == "3 moves"
  expect you.warnings()
    == ["The browser won't store this crossing. It will be lost if you close the page."]

  you.tab.set_storage_full(false)
  for key in ["s", "space"] { you.tab.press(key) }

  expect you.moves() == "4 moves" and you.warnings() == []
}

fn offers_packing(you: Player) -> Bool { you.tab.is_visible("Pack as last time") }

test "page: a hand-packed crossing has its own best, and can be packed as last time" {
  set_time_limit(10m)
  packed = ready_to_lob(:meadow)
  you = Player()
  you.tab.store(:local, "logbook", `{"fewest_moves":{"meadow":8}}`)
  you.choose(:meadow, way: :hand_packed)
  expect not offers_packing(you)
  _ = you.resuming(meadow_by_hand, packed)
  you.tab.click("Lob")
  before = you.crossing(meadow_by_hand)
  (lobs, reloaded) = you.lob_across()
  best = "Best {lobs + reloaded}, par 9"
  expect you.tab.texts(css(".arrival .way")) == ["Hand-packed"]
  expect you.tab.has_text(css(".score"), "{lobs + reloaded} moves, against a par of 9:")

  you.tab.click("Cross again")
  expect you.way() == "Hand-packed" and you.roll_call().contains("Agnes stands with 0 of 10.")
  expect you.bests(:ready_packed) == ["Best 8, par 8"] and you.bests(:hand_packed) == [best]
  you.reload_page()
  for (pass, way) in [(Pass.meadow, Way.ready_packed), (Pass.windy_gap, Way.hand_packed)] {
    you.choose(pass, way: way)
    expect not offers_packing(you)
  }

  you.choose(:meadow, way: :hand_packed)
  you.tab.click("Pack as last time")
  after = you.crossing(meadow_by_hand)
  expect after.cargo == before.cargo and after.herd == before.herd
  expect you.news() == "Agnes has counted 11, and has sat down." and you.is_tied()
  expect you.under_way(way: :hand_packed) == [(:meadow, "Under way: 0 moves, 0% across")]
  expect not offers_packing(you)

  you.start_over()
  expect offers_packing(you)
  you.tab.click("Reload")
  wait(100ms)
  expect not offers_packing(you)

  you.start_over()
  var damaged = before.save()
  damaged.cargo.potatoes.truncate(40)
  expect you.tab.stored(:local, "packing/meadow/hand_packed") is not none
  you.tab.store(:local, "packing/meadow/hand_packed", json.encode(damaged))
  you.reload_page()
  you.choose(:meadow, way: :hand_packed)
  expect not offers_packing(you) and you.news() == "The herd is tied, with 41 potatoes to pack."
  expect you.bests(:ready_packed) == ["Best 8, par 8"] and you.bests(:hand_packed) == [best]
}

test "page: the latest untying is remembered, and never an earlier one in its place" {
  set_time_limit(5m)
  you = Player()
  for second in Shape.all {
    packed = ready_to_lob(:meadow, second: showpiece(:meadow, second))
    _ = you.resuming(meadow_by_hand, packed)
    you.tab.set_storage_full(second == :mound and each(true, false))
    for key in ["t", "space"] { you.tab.press(key) }

    you.start_over()
    you.tab.click("Pack as last time")
    is_stored = you.warnings() == []
    you.tab.set_storage_full(false)
    restored = you.crossing(meadow_by_hand).cargo.potatoes
    expect every id, potato in packed.cargo.potatoes {
      potato.position.distance_to(restored[id].position) < 0.5
    }

    you.start_over()
    you.reload_page()
    you.choose(:meadow, way: :hand_packed)
    expect offers_packing(you) == is_stored
  }
}

test "page: going on from the finish keeps the way" {
  set_time_limit(5m)
  var crossing = ready_to_lob(:meadow)
  drover.play(edit crossing, 400.0)
  you = Player().resuming(meadow_by_hand, crossing)
  wait(2s)
  you.tab.click("Next trail")
  expect (you.trail(), you.way()) == ("The Windy Gap", "Hand-packed") and you.is_tied()
  expect you.bests(:ready_packed) == []
}

test "page: two tabs can play one trail both ways at once, and each keeps its own crossing" {
  set_time_limit(5m)
  (ready, packer) = (Player(), Player())
  _ = packer.resuming(meadow_by_hand, ready_to_lob(:meadow))
  packer.tab.click("Lob")
  ready.load_up()
  for you in [ready, packer, ready] {
    you.tab.press_in(cloth(), "space")
    wait(1500ms)
  }

  wait(4s)
  left =
    [ready, packer].map(you => [(Pass.meadow, "Under way: {you.moves()}, {you.percent()}% across")])
  expect (ready.moves(), packer.moves()) == ("2 moves", "1 move")
  for you in [packer, ready] { you.tab.close() }

  later = Player()
  expect later.under_way() == left[0] and later.under_way(way: :hand_packed) == left[1]
}
