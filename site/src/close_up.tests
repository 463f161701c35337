import test_tabs { becomes_true, css, role, wait }
import ./player { Player, cloth }
import ./rules/crossing { Crossing }
import ./rules/packer { Lie, Shape, carefully_packed, ready_to_lob, set_down, showpiece }
import ./rules/passes { Pass, Route }
import ./rules/potato { Potato }
import ./rules/samples {
  length_of, loads, marks_of, meadow, meadow_by_hand, top_potato, wait_seconds,
}
import ./rules/trail { Way }
import ./rules/vector { xy }

with test_tabs

// Both llamas have twenty, and the other potato is on the ground, before any lob or after one.
fn salt_flats_with_a_spill(way: Way, has_lobbed: Bool) -> Crossing {
  var crossing = if way == :hand_packed {
    carefully_packed(:salt_flats)
  } else {
    Crossing(Pass.salt_flats.trail())
  }

  if has_lobbed {
    set_down(edit crossing, 40, 0, Lie { across: 0.0, angle: 0.0 })
    wait_seconds(edit crossing, 4.0)
    expect crossing.throw(40, xy(250.0, -100.0))
    wait_seconds(edit crossing, 6.0)
  }

  expect loads(crossing) == [20, 20]
  crossing
}

test "page: on a phone, touch alone can fetch a spill, turn it, and stack it in the close-up" {
  set_time_limit(10m)
  route = Route { pass: :salt_flats, way: each(Way.all) }
  has_lobbed = each(false, true)
  start = salt_flats_with_a_spill(route.way, has_lobbed)
  player = Player()
  for (width, height) in [(390, 800), (800, 390)] {
    player.tab.resize(width, height)
    tab = player.resuming(route, start).tab
    for button in ["Restack", "Close-up", "Fausto"] { tab.tap(button) }

    wait(200ms)
    you = player.looking_at(start, 0)
    expect not tab.overflows_horizontally(css("html"))
    expect you.camera.area.has(start.herd.llamas[0].basket().origin)
    for id in start.cargo.pile(0) {
      potato = start.cargo.potatoes[id]
      expect you.camera.area.padded(-8.0).has(xy(potato.position.x, potato.top()))
      expect length_of(potato) * you.camera.scale >= 30.0
    }

    tab.tap("Fetch a spill")
    wait(500ms)
    for button in ["Turn it right", "Turn it right", "Turn it left", "Turn it right"] {
      tab.tap(button)
    }

    held = you.crossing(route).cargo.potatoes[40]
    expect held.angle.is_near(start.cargo.potatoes[40].angle + 2.0 / 3.0, 0.01)
    expect you.camera.area.padded(-15.0).has(held.position) and is_potato_at(you, held)
    wait(1s)
    expect you.news() == "A potato in the hand fools nobody."
    you.touch(start.herd.llamas[0].top_of_load() + xy(5.0, 30.0))
    wait(3s)
    tab.tap("Agnes")
    expect you.close_up() == ["Agnes 20/20"]
      and you.roll_call().contains("Fausto sits with 21 of 20.")
    expect you.moves() == if has_lobbed { "2 moves" } else { "0 moves" }
  }
}

// The flats' sky is pale, and no potato is.
fn is_potato_at(you: Player, potato: Potato) -> Bool {
  potato.lumps.all(lump => you.color(lump.center).b < 160)
}

test "page: in the close-up, one tap lifts a potato, and it comes along to another llama" {
  set_time_limit(5m)
  start = Crossing(meadow.trail())
  you = Player()
  for button in ["Close-up", "Derek"] { you.tab.tap(button) }

  wait(200ms)
  expect you.tab.is_disabled("Turn it left")
  buried = start.cargo.pile(3)[0]
  you.looking_at(start, 3).touch(start.cargo.potatoes[buried].position)
  wait(2s)
  expect you.crossing(meadow).hand?.potato == buried and you.tab.is_disabled("Fetch a spill")
  you.tab.tap("Basil")
  wait(500ms)
  expect you.crossing(meadow).cargo.potatoes[buried].position.x.is_near(-224.0, 1.0)
  you.looking_at(start, 1).touch(xy(-224.0, -200.0))
  wait(2s)
  expect you.crossing(meadow).cargo.manifest.places[buried] == :on(1)
  expect you.close_up() == ["Basil 11/10"] and you.moves() == "0 moves"
}

test "page: the mouse drags and turns a potato in the close-up, and Lob closes it" {
  set_time_limit(5m)
  start = Crossing(meadow.trail())
  player = Player()
  player.tab.click("Close-up")
  wait(200ms)
  you = player.looking_at(start, 0)
  expect you.tab.attribute("Restack", "aria-pressed") == "true"

  // Derek's potatoes are out of view, and mustn't be taken from the edge of it.
  edge = xy(you.camera.area.left + 30.0, you.camera.area.top + 30.0)
  you.drag(edge, edge)
  expect you.under_way() == []

  potato = top_potato(start, 0)
  you.hold(start.cargo.potatoes[potato].position, xy(-20.0, -280.0))
  you.tab.scroll_by(cloth(), 0.0, 300.0)
  you.point(xy(-20.0, -280.0))
  wait(500ms)
  held = you.crossing(meadow).cargo.potatoes[potato]
  expect held.position.distance_to(xy(-20.0, -280.0)) < 1.0
  expect held.angle.is_near(start.cargo.potatoes[potato].angle + 1.0, 0.05)
  you.tab.pointer_up()
  wait(2s)
  expect you.close_up() == ["Agnes 10/10"]
  you.tab.click("Lob")
  expect you.close_up() == [] and not you.tab.is_visible(role(:region, "Close-up"))
}

test "page: the keys alone can open the close-up, fetch, turn, go along the train and drop" {
  set_time_limit(5m)
  you = Player()
  for key in ["c", "x", "f", "e", "z", "z", "z", "z", "x", "left"] { you.tab.press(key) }

  wait(1s)
  held = you.crossing(meadow).cargo.potatoes[40]
  expect you.close_up() == ["Consuelo 10/10"] and held.position.x.is_near(-454.0, 1.0)
  expect held.angle.is_near(Crossing(meadow.trail()).cargo.potatoes[40].angle + 1.0 / 3.0, 0.01)
  you.tab.press("space")
  wait(2s)
  expect you.news() == "Consuelo has counted 11, and has sat down." and you.moves() == "0 moves"

  // The pin has gone down with her, so it's still just over her pile.
  for key in ["down", "space"] { you.tab.press(key) }

  expect you.news() == "A potato in the hand fools nobody."
  you.tab.press("t")
  expect you.close_up() == []
}

test "page: play goes on in the close-up, which ends with the crossing" {
  set_time_limit(5m)
  you = Player()
  you.load_up()
  for key in ["space", "c"] { you.tab.press(key) }

  wait(3s)
  expect you.close_up() == ["Agnes 10/10"] and you.percent() == 15 and you.moves() == "1 move"
  you.start_over()
  expect you.close_up() == []

  // The flats have no fourth llama to go on looking at.
  for button in ["Close-up", "Derek"] { you.tab.click(button) }

  you.choose(:salt_flats, way: :hand_packed)
  wait(200ms)
  expect you.close_up() == [] and you.is_tied()

  finisher = Player.about_to_finish(:meadow)
  finisher.tab.press("c")
  expect finisher.close_up().size == 1
  wait(3s)
  expect finisher.close_up() == [] and finisher.tab.is_visible("The Home Meadow, Crossed")
}

fn words(you: Player) -> Text { you.tab.texts(css(".hollows")).join("") }

fn has_marks(you: Player) -> Bool { words(you).contains("of 7 marks") }

// What's stitched at each mark over the second llama. A knot is solid green, and a cross is red,
// with bare tape above its middle.
fn stitched(you: Player, crossing: Crossing) -> List<Text> {
  top = crossing.cargo.pile(1).map(id => crossing.cargo.potatoes[id].top()).min() else 0.0
  List.filled_by(7, mark => {
    center = xy(-266.0 + 14.0 * F64(mark), top - 32.0)
    (middle, above) = (you.color(center), you.color(center - xy(0.0, 4.0)))
    if middle.g > middle.r + 40 and above.r < 150 {
      "holds"
    } else if middle.r > middle.g + 70 and above.g > 170 {
      "sheds"
    } else {
      "none"
    }
  })
}

test "page: the marks are stitched and put into words, and go while a potato is off the pile" {
  set_time_limit(10m)
  route = Route { pass: each(Pass.meadow, Pass.summit), way: :hand_packed }
  start = ready_to_lob(route.pass, second: showpiece(route.pass, each(Shape.all)))
  name = start.herd.llamas[1].character.title
  expected: List<Text> = marks_of(start, 1).map(stays => if stays { "holds" } else { "sheds" })
  player = Player().resuming(route, start)
  for button in ["Close-up", name] { player.tab.click(button) }

  expect becomes_true(5s, () => has_marks(player))
  wait(200ms)
  you = player.looking_at(start, 1)
  expect words(you)
    == "{name} would keep the next potato at {expected.count(word => word == "holds")} of 7 marks (●). "
      + "From tail to head: {expected.join(", ")}."
  expect stitched(you, start) == expected

  // This moves the leader's top potato, which isn't even in the pile that's shown.
  you.tab.press("a")
  expect words(you) == "Seven marks will show the hollows once all 41 are aboard and at rest."
  wait(100ms)
  expect stitched(you, start).all(word => word == "none")
}

test "page: the marks come back once all is at rest again, and are for the llama that's shown" {
  set_time_limit(5m)
  you = Player()
  you.tab.press("c")
  wait(4s)
  expect not has_marks(you)
  you.tab.press("r")
  expect becomes_true(2s, () => you.news() == "Agnes has counted 11, and has sat down.")
  wait(1s)
  expect not has_marks(you)
  expect becomes_true(10s, () => has_marks(you)) and words(you).starts_with("Agnes")
  you.tab.press("z")
  expect not has_marks(you)
  expect becomes_true(5s, () => has_marks(you)) and words(you).starts_with("Basil")
  you.tab.press("s")
  expect not has_marks(you)
}

test "page: looking at every llama leaves the crossing just as waiting does" {
  set_time_limit(10m)
  route = meadow_by_hand
  var start = ready_to_lob(:meadow)
  expect start.throw(40, xy(112.0, -400.0))
  (looker, waiter) = (Player(browser: "looker"), Player(browser: "waiter"))
  for you in [looker, waiter] {
    you.choose(route.pass, way: route.way)
    you.store_crossing(route, start)
  }

  for you in [looker, waiter] { you.reload_page() }

  looker.tab.click("Close-up")
  for llama in start.herd.llamas {
    looker.tab.click(llama.character.title)
    expect becomes_true(15s, () => has_marks(looker))
  }

  (looked, waited) = (looker.crossing(route), waiter.crossing(route))
  expect looked.herd.leader_x() > 150.0 and looked.moves() == 1
  expect looked == waited
}
