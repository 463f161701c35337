// Undo, by its button and its key.
import json
import test_tabs { becomes_true, css, wait }
import ./player { Player, cloth }
import ./rules/crossing { Crossing }
import ./rules/manifest { PotatoId }
import ./rules/packer { ready_to_lob }
import ./rules/passes { Pass, Route }
import ./rules/samples {
  has_shifted, length_of, loads, meadow, meadow_by_hand, wait_seconds, with_dereks_spills,
}
import ./rules/vector { xy }

with test_tabs

// The crossing as it starts, and a player who has just gone to it.
fn set_out(route: Route) -> (Player, Crossing) {
  you = Player()
  you.choose(route.pass, way: route.way)
  wait(200ms)
  var start = Crossing(route.trail())
  wait_seconds(edit start, 0.2)
  (you.watching(start), start)
}

// The last potatoes lie on top of the heap, so taking them first leaves the rest where they were.
fn put_on(you: Player, start: Crossing, potato: PotatoId, llama: Int) {
  you.drag(start.cargo.potatoes[potato].position, start.herd.llamas[llama].basket().origin)
  wait(1s)
}

fn loads_of(you: Player, route: Route) -> List<Int> { loads(you.crossing(route)) }

test "page: each press of Undo takes back one pickup, and the crossing stays under way" {
  set_time_limit(5m)
  (you, start) = set_out(meadow_by_hand)
  expect you.tab.is_disabled("Undo")
  for potato in reverse 38..41 { put_on(you, start, potato, 3) }

  you.tab.click("Undo")
  expect you.roll_call().contains("Derek stands with 2 of 10.")
  expect you.news() == "The herd is tied, with 39 potatoes to pack." and you.tab.is_focused("Undo")
  for _ in 0..2 { you.tab.click("Undo") }

  saved = you.last_save(meadow_by_hand)
  expect saved.cargo.manifest.count(:spilled) == 41 and not has_shifted(saved, start)
  expect you.tab.is_disabled("Undo") and you.tab.is_focused(cloth()) and you.moves() == "0 moves"
  expect you.under_way(way: :hand_packed) == [(:meadow, "Under way: 0 moves, 0% across")]
  expect you.tab.attribute("Restack", "aria-pressed") == "true"
}

test "page: U puts the spare potato back on the path, and Agnes stands" {
  set_time_limit(5m)
  (you, start) = set_out(meadow)
  you.load_up()
  expect you.roll_call().contains("Agnes sits with 11 of 10.")
  you.tab.press("u")
  wait(1s)
  undone = you.crossing(meadow)
  expect undone.cargo.manifest.places[40] == :spilled and not has_shifted(undone, start)
  expect you.roll_call().contains("Agnes stands with 10 of 10.") and you.moves() == "0 moves"
  expect you.tab.attribute("Lob", "aria-pressed") == "true"
}

test "page: a pile that lost its bottom potato comes back exactly, and a whole Reload goes next" {
  set_time_limit(10m)
  (you, _) = set_out(meadow_by_hand)
  you.tab.click("Reload")
  expect becomes_true(60s, () => you.news() == "Consuelo has counted 11, and has sat down.")
  wait(6s)
  you.tab.click("Close-up")
  wait(200ms)
  before = you.crossing(meadow_by_hand)
  bottom = before.cargo.pile(2).max_by(id => before.cargo.potatoes[id].position.y.ordered_bits())
    else panic("her basket is empty")
  you.looking_at(before, 2).touch(before.cargo.potatoes[bottom].position)
  you.tab.click("Basil")
  wait(500ms)
  you.looking_at(before, 1).touch(before.herd.llamas[1].top_of_load())
  wait(5s)
  expect you.crossing(meadow_by_hand).cargo.manifest.places[bottom] == :on(1)

  you.tab.click("Undo")
  undone = you.last_save(meadow_by_hand)
  expect undone.cargo == before.cargo and undone.herd == before.herd
  expect you.roll_call().contains("Basil stands with 10 of 10. Consuelo sits with 11 of 10.")
  expect you.close_up() == ["Basil 10/10"]
  wait(10s)
  expect not has_shifted(you.crossing(meadow_by_hand), before)
  you.tab.click("Undo")
  expect you.news() == "The herd is tied, with 41 potatoes to pack." and you.tab.is_disabled("Undo")
}

test "page: Undo stops a Reload that's still going" {
  set_time_limit(5m)
  route = Route { pass: :windy_gap, way: :hand_packed }
  (you, _) = set_out(route)
  you.tab.click("Reload")
  expect becomes_true(20s, () => you.crossing(route).cargo.manifest.count(:spilled) <= 35)
  expect loads_of(you, route).sum() == 5
  you.tab.click("Undo")
  expect loads_of(you, route) == [0, 0, 0, 0]
  wait(10s)
  expect you.news() == "The herd is tied, with 41 potatoes to pack." and you.tab.is_disabled("Undo")
}

test "page: Undo goes back ten pickups, and forgets on a reload, another trail or starting over" {
  set_time_limit(10m)
  (you, start) = set_out(meadow_by_hand)
  for i in 0..12 { put_on(you, start, 40 - i, i / 6) }

  expect loads_of(you, meadow_by_hand) == [6, 6, 0, 0]
  for _ in 0..10 { you.tab.click("Undo") }

  two = you.last_save(meadow_by_hand)
  expect loads(two) == [2, 0, 0, 0] and you.tab.is_enabled("Undo")
  you.reload_page()
  wait(200ms)
  expect you.crossing(meadow_by_hand).cargo.pile(0) == two.cargo.pile(0)
  expect you.tab.is_disabled("Undo")

  for i, other in [Route { pass: :low_wood, way: :hand_packed }, meadow] {
    put_on(you, start, 38 - i, 1)
    expect you.tab.is_enabled("Undo")
    you.choose(other.pass, way: other.way)
    expect you.tab.is_disabled("Undo")
    you.choose(:meadow, way: :hand_packed)
    expect you.tab.is_disabled("Undo") and loads_of(you, meadow_by_hand) == [2, i + 1, 0, 0]
  }

  put_on(you, start, 36, 2)
  expect you.tab.is_enabled("Undo")
  you.start_over()
  expect you.tab.is_disabled("Undo")
}

test "page: on a phone, touch alone can undo a potato that's still in the hand" {
  set_time_limit(10m)
  route = Route { pass: :salt_flats, way: :hand_packed }
  (you, start) = set_out(route)
  you.tab.tap("Close-up")
  for (width, height) in [(390, 800), (800, 390)] {
    you.tab.resize(width, height)
    you.tab.tap("Fetch a spill")
    wait(500ms)
    for _ in 0..2 { you.tab.tap("Turn it right") }

    expect you.news() == "A potato in the hand fools nobody."
    you.tab.tap("Undo")
    wait(500ms)
    undone = you.crossing(route)
    expect undone.hand is none and undone.cargo.manifest.count(:spilled) == 41
    expect not has_shifted(undone, start) and you.close_up() == ["Fausto 0/20"]
    expect not you.tab.overflows_horizontally(css("html"))
    scale = you.looking_at(undone, 0).camera.scale
    expect undone.cargo.potatoes.all(potato => length_of(potato) * scale >= 30.0)
  }

  you.tab.resize(320, 568)
  for box in you.tab.bounding_boxes(css("footer button")) {
    expect box.x >= 0.0 and box.x + box.width <= 320.0
  }
}

test "page: a pickup can be undone however it was made, and letting go afterward does nothing" {
  set_time_limit(10m)
  (you, start) = set_out(meadow)
  for keys in [["s", "a"], ["t", "space"], ["c", "f"], ["t"]] {
    for key in keys { you.tab.press(key) }

    is_dragging = keys == ["t"]
    if is_dragging { you.hold(start.cargo.potatoes[40].position, xy(0.0, -500.0)) }
    wait(200ms)
    expect has_shifted(you.crossing(meadow), start)
    you.tab.press("u")
    if is_dragging { you.tab.pointer_up() }
    wait(500ms)
    expect not has_shifted(you.crossing(meadow), start) and you.tab.is_disabled("Undo")
  }

  expect you.moves() == "0 moves"
}

test "page: holding U is one press, and it does nothing behind a dialog or with nothing to undo" {
  set_time_limit(5m)
  (you, start) = set_out(meadow_by_hand)
  for potato in reverse 39..41 { put_on(you, start, potato, 0) }

  you.tab.click("How to play")
  expect you.tab.texts(css(".help li b")).has("Undo.")
  expect you.tab.has_text(css(".help .shortcuts"), "Undo")
  for key in ["u", "escape"] { you.tab.press(key) }

  you.tab.key_down("u")
  for _ in 0..5 { you.tab.key_repeat("u") }

  you.tab.key_up("u")
  expect loads_of(you, meadow_by_hand) == [1, 0, 0, 0]

  // Reload waits for the lob to land, so it has fetched nothing yet.
  you.choose(:meadow)
  for key in ["s", "space", "r"] { you.tab.press(key) }

  you.tab.press_in("Trails", "u")
  wait(6s)
  expect you.tab.is_focused("Trails") and you.crossing(meadow).cargo.manifest.is_all_loaded()
}

test "page: after a lob, only the pickups since can be undone, and they stay counted" {
  set_time_limit(5m)
  you = Player()
  you.play_the_opening()
  expect you.tab.is_enabled("Undo")
  you.tab.press("space")
  expect you.tab.is_disabled("Undo")
  wait(8s)
  you.tab.press("u")
  landed = you.crossing(meadow)
  expect you.moves() == "1 move" and you.percent() > 10 and you.tab.is_disabled("Undo")

  you.tab.press("a")
  wait(200ms)
  you.tab.press("u")
  undone = you.last_save(meadow)
  expect undone.cargo == landed.cargo and undone.herd == landed.herd
  expect you.moves() == "2 moves" and you.tab.is_disabled("Undo")
}

test "page: R that's held down is one pickup, and fetches no more after Undo" {
  set_time_limit(5m)
  you = Player().resuming(meadow, with_dereks_spills([240.0, 290.0, 340.0]))
  you.tab.key_down("r")
  for _ in 0..10 {
    wait(600ms)
    you.tab.key_repeat("r")
  }

  expect loads_of(you, meadow).sum() == 41
  you.tab.click("Undo")
  you.tab.key_repeat("r")
  wait(2s)
  expect loads_of(you, meadow) == [10, 10, 10, 7] and you.tab.is_disabled("Undo")
  you.tab.key_up("r")
  you.tab.press("r")
  wait(6s)
  expect loads_of(you, meadow).sum() == 41
}

test "page: each press of Reload is a pickup of its own, as is what one fetches after a lob" {
  set_time_limit(5m)
  you = Player().resuming(meadow, with_dereks_spills([240.0, 290.0, 340.0]))
  you.tab.press("r")
  wait(500ms)
  is_lobbing = each(true, false)
  for key in if is_lobbing { ["s", "space"] } else { ["s", "r"] } { you.tab.press(key) }

  wait(8s)
  expect you.crossing(meadow).cargo.manifest.is_all_loaded()
  you.tab.click("Undo")
  expect you.news() == "3 potatoes have spilled." and you.tab.is_disabled("Undo") == is_lobbing
}

test "page: Undo leaves the records, the packing and another tab's crossing alone" {
  set_time_limit(5m)
  other = Player()
  other.tab.store(:local, "logbook", `{"fewest_moves":{"meadow":8}}`)
  other.tab.store(:local, "packing/meadow/hand_packed", "as it was")
  (you, start) = set_out(meadow_by_hand)
  put_on(you, start, 40, 0)
  other.load_up()
  wait(4s)
  keys = ["logbook", "packing/meadow/hand_packed", "crossing/meadow"]
  kept = keys.map(key => you.tab.stored(:local, key))
  you.tab.press("u")
  expect keys.map(key => you.tab.stored(:local, key)) == kept and not kept.has(none)
  expect loads(you.last_save(meadow_by_hand)) == [0, 0, 0, 0]
  other.tab.press("u")
  expect loads(you.last_save(meadow)) == [10, 10, 10, 10]
}

test "page: Pack as last time hides none of the cloth, and isn't a pickup to undo" {
  set_time_limit(10m)
  packed = ready_to_lob(:meadow)
  player = Player()
  tab = player.tab
  tab.store(:local, "packing/meadow/hand_packed", json.encode(packed.save()))
  for (width, height) in [(320, 568), (568, 320), (390, 800), (800, 390), (1280, 720)] {
    tab.resize(width, height)
    player.choose(:meadow)
    picture = tab.bounding_box(cloth())
    player.choose(:meadow, way: :hand_packed)
    offer = tab.bounding_box("Pack as last time")
    expect tab.bounding_box(cloth()) == picture and not tab.overflows_horizontally(css("html"))
    expect offer.y >= picture.y + picture.height and offer.y + offer.height <= F64(height)
    news = tab.bounding_box(css("[role=status] b"))
    expect not offer.overlaps(news) and news.y + news.height <= F64(height)
  }

  tab.click("Pack as last time")
  expect tab.is_disabled("Undo")
  wait(200ms)
  before = player.crossing(meadow_by_hand)
  put_on(player.watching(before), before, 40, 2)
  expect loads_of(player, meadow_by_hand) == [10, 10, 11, 10]
  tab.click("Undo")
  expect player.last_save(meadow_by_hand).cargo == before.cargo and tab.is_disabled("Undo")
  expect not tab.is_visible("Pack as last time")
}

test "page: the close-up's pin goes back with its basket" {
  set_time_limit(5m)
  you = Player()
  you.load_up()
  wait(2s)

  // Agnes gets up while her extra potato is held, and Undo sits her down again.
  for key in ["c", "down", "down", "space"] { you.tab.press(key) }

  potato = you.crossing(meadow).hand?.potato else panic("nothing was lifted")
  wait(2s)
  for key in ["u", "space"] { you.tab.press(key) }

  expect you.crossing(meadow).hand?.potato == potato
}

fn with_agnes_long_seated() -> Player {
  you = Player.at_full_rate()
  you.tab.press("r")
  wait(7s)
  you
}

test "page: putting a potato back in its basket ends neither Undo nor free packing" {
  set_time_limit(10m)
  you = with_agnes_long_seated()
  before = you.crossing(meadow)
  for key in ["c", "down", "down", "down", "space"] { you.tab.press(key) }

  wait(2s)
  you.tab.press("space")
  wait(4s)
  expect you.roll_call().contains("Agnes sits with 11 of 10.")
  expect you.crossing(meadow).herd.march.distance == 0 and you.tab.is_enabled("Undo")
  you.tab.press("u")
  expect you.last_save(meadow).cargo == before.cargo
  you.tab.press("a")
  wait(2s)
  expect you.roll_call().contains("Basil sits with 11 of 10.") and you.moves() == "0 moves"
}

test "page: a potato that rolls off a nose still moves the herd, and ends Undo and free packing" {
  set_time_limit(10m)
  you = with_agnes_long_seated()
  you.tab.press("t")
  you.hold(you.pixel(698, 436), you.pixel(805, 420))
  wait(2s)
  you.tab.pointer_up()
  expect becomes_true(5s, () => you.news() == "One potato is left over.")
  expect you.crossing(meadow).herd.march.distance > 0 and you.tab.is_disabled("Undo")
  you.tab.press("r")
  wait(2s)
  expect you.moves() == "1 move"
}

test "page: choosing the trail that you're on keeps what there is to undo" {
  set_time_limit(10m)
  you = Player.at_full_rate()
  you.tab.press("r")
  wait(2s)
  you.choose(:meadow)
  expect you.tab.is_enabled("Undo")
  you.tab.press("u")
  expect you.news() == "One potato is left over." and you.moves() == "0 moves"
}

test "page: the remark on a refused lob stays until Undo, or a visit to another trail" {
  set_time_limit(10m)
  you = Player.with_agnes_carrying(3)
  for key in ["c", "t", "s", "space"] { you.tab.press(key) }

  wait(2s)
  expect you.news() == "No lob until all 41 are aboard."
  if each(true, false) {
    you.tab.press("u")
    expect you.news() == "The herd is tied, with 39 potatoes to pack."
  } else {
    for pass in [Pass.gorge, :meadow] { you.choose(pass, way: :hand_packed) }

    expect you.news() == "The herd is tied, with 38 potatoes to pack."
    expect you.tab.is_disabled("Undo")
  }
}
