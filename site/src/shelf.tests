import test_tabs { css, wait }
import ./player { Player, cloth, spare_potato }
import ./rules/passes { Pass }
import ./rules/vector { xy }

with test_tabs

fn two_lobs_into_the_wood() -> Player {
  you = Player()
  you.choose(:low_wood)
  you.play_the_opening()
  for _ in 0..2 { you.lob_and_wait() }

  you
}

fn standing(you: Player) -> (Text, Text, Int) { (you.trail(), you.moves(), you.percent()) }

// Hiding the tab has it save, and stops its clock.
fn state_of(you: Player, pass: Pass) -> SavedCrossing {
  you.tab.hide()
  saved = you.stored_save(Route { pass })
  you.tab.show()
  saved
}

test "page: reloading the page keeps the trail, the loads, the arcs and a branch that was ducked" {
  set_time_limit(5m)
  you = two_lobs_into_the_wood()
  loads = you.roll_call()
  expect loads.contains("Agnes sits with 11 of 10.")
  expect standing(you) == ("The Low Wood", "2 moves", 19)
  arcs = state_of(you, :low_wood).arcs
  you.reload_page()
  wait(1s)
  expect standing(you) == ("The Low Wood", "2 moves", 19) and you.roll_call() == loads
  expect state_of(you, :low_wood).arcs == arcs and arcs.size == 2
  you.lob_and_wait()
  expect you.moves() == "3 moves" and you.percent() > 19
}

test "page: Trails shows the crossings that are under way, and no others" {
  set_time_limit(5m)
  you = two_lobs_into_the_wood()
  loads = you.roll_call()
  wood: (Pass, Text) = (:low_wood, "Under way: 2 moves, 19% across")
  expect you.under_way() == [wood]
  you.choose(:gorge)
  expect you.under_way() == [wood]
  you.load_up()
  expect you.under_way() == [wood, (:gorge, "Under way: 0 moves, 0% across")]
  you.choose(:low_wood)
  expect standing(you) == ("The Low Wood", "2 moves", 19) and you.roll_call() == loads
}

test "page: Next trail resumes a crossing, and a finished one is no longer under way" {
  set_time_limit(10m)
  you = Player()
  you.choose(:windy_gap)
  you.play_the_opening()
  you.lob_and_wait()
  left = standing(you)
  you.choose(:meadow)
  (lobs, reloaded) = you.muddle_across()
  you.tab.click("Next trail")
  expect standing(you) == left and you.moves() == "1 move"
  expect you.under_way().map(line => line.0) == [:windy_gap]
  you.tab.click("Trails")
  expect you.tab.texts(css(".best small")) == ["Best {lobs + reloaded}, par 8"]
  you.tab.click("The Home Meadow, Ready-packed")
  expect standing(you) == ("The Home Meadow", "0 moves", 0)
}

test "page: each trail keeps its own crossing, and no time passes on it while you're away" {
  set_time_limit(5m)
  you = two_lobs_into_the_wood()
  you.tab.press("space")
  wait(1s)
  (left, loads) = (state_of(you, :low_wood), you.roll_call())
  you.choose(:gorge)
  expect standing(you) == ("The Gorge", "0 moves", 0) and you.tab.count(css("dialog")) == 0
  wait(3s)
  you.choose(:low_wood)
  expect state_of(you, :low_wood) == left and you.roll_call() == loads and you.moves() == "3 moves"
}

test "page: a lob lands where it would have if the page had stayed open" {
  set_time_limit(5m)
  (stayer, leaver) = (Player(browser: "stayer"), Player(browser: "leaver"))
  for you in [stayer, leaver] {
    you.choose(:windy_gap)
    you.play_the_opening()
    you.tab.press("space")
    wait(1s)
  }

  leaver.reload_page()
  expect leaver.moves() == "1 move"
    and leaver.news() == "Nobody is carrying it. The herd strolls on."
  wait(10s)
  (stayed, left) = (state_of(stayer, :windy_gap), state_of(leaver, :windy_gap))
  expect left.herd.distance == stayed.herd.distance and left.arcs == stayed.arcs
  for id, potato in left.cargo.potatoes {
    expect potato.place == stayed.cargo.potatoes[id].place
    expect potato.position.distance_to(stayed.cargo.potatoes[id].position) < 0.1
  }
}

test "page: a spill stays spilled, and a potato that you were holding is let go" {
  set_time_limit(10m)
  you = Player()
  you.load_up()
  you.drag(spare_potato, xy(200.0, -400.0))
  wait(3s)
  walked = you.percent()
  you.reload_page()
  wait(2s)
  expect you.news() == "1 potato has spilled."
    and standing(you) == ("The Home Meadow", "1 move", walked)

  saved = state_of(you, :meadow)
  crossing = Crossing.resume(Pass.meadow.trail(), saved) else panic("the save was refused")
  spill = saved.cargo.potatoes.first_where(each => each.place == :spilled) else panic("no spill")
  you.watching(crossing).hold(spill.position, spill.position - xy(0.0, 400.0))
  wait(1s)
  expect you.news() == "A potato in the hand fools nobody."
  you.reload_page()
  you.tab.pointer_up()
  wait(2s)
  expect you.news() == "1 potato has spilled."
    and standing(you) == ("The Home Meadow", "2 moves", walked)
  expect state_of(you, :meadow).cargo.potatoes.count(each => each.place is :on(_)) == 40
  _ = you.muddle_across()
  expect you.news() == "All forty-one have been delivered."
}

test "page: going to another trail lets go of a potato, and calls off the reloading" {
  set_time_limit(5m)
  you = Player()
  you.tab.press("t")
  you.point(spare_potato)
  for key in ["space", "up", "up", "r"] { you.tab.press(key) }

  you.choose(:gorge)
  wait(2s)
  expect you.news() == "One potato is left over."
  you.choose(:meadow)
  expect you.news() == "A potato in the hand fools nobody."
  wait(2s)
  expect you.news() == "One potato is left over."
}

test "page: it opens at the first uncrossed trail, unless the last one that you were on is under way" {
  set_time_limit(5m)
  you = Player()
  you.load_up()
  you.choose(:summit)
  you.load_up()
  you.choose(:gorge)
  you.reload_page()
  expect you.trail() == "The Home Meadow" and you.roll_call().contains("Agnes sits with 11 of 10.")
  you.choose(:summit)
  you.reload_page()
  expect you.trail() == "The Summit by Night"
}

fn is_asking(you: Player) -> Bool { you.tab.is_visible("Start this trail over?") }

test "page: Start over asks first, once a crossing is under way" {
  set_time_limit(5m)
  you = Player()
  you.tab.click("Start over")
  expect not is_asking(you)
  you.tab.press("r")
  wait(2s)
  for key in ["escape", "enter", "space"] {
    you.tab.click("Start over")
    expect is_asking(you) and you.tab.is_focused("Keep going") and you.moves() == "0 moves"
    you.tab.press(key)
    expect not is_asking(you) and you.news() == "Agnes has counted 11, and has sat down."
  }

  you.start_over()
  expect you.news() == "One potato is left over." and you.tab.is_focused(cloth())
  you.reload_page()
  expect you.news() == "One potato is left over." and you.under_way() == []
}

test "page: starting over wipes that trail's crossing alone, and no record" {
  set_time_limit(5m)
  you = Player()
  records = `{"fewest_moves":{"gorge":15}}`
  you.tab.store(:local, "logbook", records)
  you.load_up()
  you.choose(:gorge)
  you.load_up()
  you.start_over()
  you.reload_page()
  expect you.under_way().map(line => line.0) == [:meadow]
    and you.tab.stored(:local, "logbook") == records
}

test "page: the question goes if the herd arrives, and a finished trail starts again unasked" {
  set_time_limit(5m)
  you = Player.about_to_finish(:meadow)
  you.tab.click("Start over")
  expect is_asking(you)
  wait(3s)
  expect not is_asking(you) and you.tab.is_visible("The Home Meadow, Crossed")
  if each(true, false) {
    you.tab.click("Cross again")
  } else {
    you.tab.press("escape")
    you.tab.click("Start over")
  }

  expect not is_asking(you) and standing(you) == ("The Home Meadow", "0 moves", 0)
}

type Damage = lost_potato | fifth_llama | past_the_end | cut_short | not_a_number

fn damaged(text: Str, how: Damage) -> Text {
  var saved = json.decode<SavedCrossing>(text)
  match how {
    :lost_potato => saved.cargo.potatoes.truncate(40)
    :fifth_llama => saved.cargo.potatoes[7].place = :on(4)
    :past_the_end => {
      saved.herd.distance = 220_001
      saved.herd.unducked = []
    }
    :cut_short => return text[..text.size / 2]
    :not_a_number => saved.cargo.potatoes[7].position.x = F64.nan()
  }

  json.encode(saved)
}

test "page: a damaged crossing starts afresh, and nothing else is harmed" {
  set_time_limit(10m)
  you = Player()
  you.tab.store(:local, "logbook", `{"fewest_moves":{"meadow":9}}`)
  you.tab.store(:local, "sound", "false")
  for pass in [Pass.gorge, :low_wood] {
    you.choose(pass)
    you.play_the_opening()
    you.lob_and_wait()
  }

  (gorge, wood) = (you.tab.stored(:local, "crossing/gorge"), json.encode(state_of(you, :low_wood)))
  for how in Damage.all {
    you.tab.store(:local, "crossing/low_wood", damaged(wood, how))
    you.reload_page()
    expect you.trail() == "The Windy Gap" and you.under_way().map(line => line.0) == [:gorge]
    you.tab.click("Trails")
    expect you.tab.texts(css(".best small")) == ["Best 9, par 8"]
    you.tab.click("The Low Wood, Ready-packed")
    expect standing(you) == ("The Low Wood", "0 moves", 0)
      and you.news() == "One potato is left over."
    expect you.tab.stored(:local, "crossing/gorge") == gorge
  }

  expect you.tab.attribute("Sound", "aria-pressed") == "false"
  you.choose(:gorge)
  expect you.moves() == "1 move"
}

test "page: with no storage, it plays, and keeps its crossings until it's closed" {
  set_time_limit(5m)
  you = Player()
  you.tab.set_storage_full(true)
  you.play_the_opening()
  you.lob_and_wait()
  left = standing(you)
  you.choose(:gorge)
  you.choose(:meadow)
  expect standing(you) == left and you.moves() == "1 move"
  you.start_over()
  you.choose(:gorge)
  expect you.under_way() == []
}

test "page: a move that the browser can't store isn't taken back by an earlier save" {
  set_time_limit(5m)
  you = Player()
  you.play_the_opening()
  you.lob_and_wait()
  you.tab.set_storage_full(true)
  you.lob_and_wait()
  expect you.moves() == "2 moves"
  you.reload_page()
  expect you.news() == "One potato is left over." and you.under_way() == []
}

test "page: it warns while a crossing can't be stored, and play goes on under the warning" {
  set_time_limit(5m)
  warning = "The browser won't store this crossing. It will be lost if you close the page."
  you = Player()
  size = you.tab.bounding_box(cloth())
  you.tab.set_storage_full(true)
  expect you.warnings() == []
  you.play_the_opening()
  expect you.warnings() == [warning] and you.tab.is_focused(cloth())
  expect you.tab.bounding_box(cloth()) == size
  you.choose(:gorge)
  expect you.warnings() == []
  you.choose(:meadow)
  expect you.warnings() == [warning]

  you.tab.set_storage_full(false)
  banner = you.tab.bounding_box(css("[role=alert]"))
  you.tab.point_at(cloth(), banner.x + 20.0, banner.y + 10.0 - size.y)
  you.tab.pointer_down()
  you.tab.pointer_up()
  expect you.moves() == "1 move" and you.warnings() == []

  you.tab.set_storage_full(true)
  you.tab.press("t")
  you.drag(xy(-672.0, -210.0), xy(-448.0, -150.0))
  expect you.warnings() == [warning]
  you.start_over()
  expect you.warnings() == []
}

// A second tab sees what would be left if the first were killed with no warning.
test "page: each move and each landing is saved at once" {
  set_time_limit(5m)
  you = Player()
  other = Player()
  you.load_up()
  you.drag(spare_potato, xy(200.0, -400.0))
  other.reload_page()
  expect other.moves() == "1 move"
  other.choose(:gorge)
  you.reload_page()
  wait(3s)
  other.choose(:meadow)
  expect other.news() == "1 potato has spilled."
  other.choose(:gorge)
  you.tab.click("Reload")
  wait(100ms)
  other.choose(:meadow)
  expect other.moves() == "2 moves"
}

test "page: of two tabs on one trail, the later move stands, whichever tab is closed last" {
  set_time_limit(5m)
  first = Player()
  first.play_the_opening()
  second = Player()
  first.lob_and_wait()
  first.tab.press("space")
  wait(500ms)
  second.lob_and_wait()
  expect (first.moves(), second.moves()) == ("2 moves", "1 move")
  left = standing(second)
  second.tab.close()
  first.reload_page()
  expect standing(first) == left
}

test "page: an idle tab doesn't bring back a crossing that another has started over" {
  set_time_limit(5m)
  idle = Player()
  idle.load_up()
  Player().start_over()
  idle.reload_page()
  expect idle.news() == "One potato is left over."
}
