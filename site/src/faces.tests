// Reads the llamas' faces back from the canvas.
import test_tabs { wait }
import ./camera { Camera }
import ./player { Player, cloth, spare_potato }
import ./rules/crossing { Crossing }
import ./rules/passes { Pass, Route }
import ./rules/samples {
  by_hand, meadow_by_hand, throw_from, top_potato, wait_seconds, with_extra_on,
}
import ./rules/vector { Vector, xy }

with test_tabs

// Where the heads are at the start of the meadow, and how far one drops when its llama sits.
const agnes = xy(92.0, -258.0)
const basil = xy(-132.0, -200.0)
const consuelo = xy(-356.0, -258.0)
const derek = xy(-580.0, -200.0)
const seated = xy(0.0, 54.0)

type Gaze = at_you | ahead | unclear

// A stare has two pupils, and a profile has one, between where those would be.
fn gaze(you: Player, head: Vector) -> Gaze {
  pupils = [xy(-3.5, 0.0), xy(7.0, -2.0), xy(19.5, 0.0)].map(spot => you.color(head + spot).r < 110)
  match pupils {
    [true, false, true] => :at_you
    [false, true, false] => :ahead
    else => :unclear
  }
}

fn gazes(you: Player, heads: [Vector]) -> List<Gaze> { heads.map(head => gaze(you, head)) }

test "page: a seated llama looks at you, and a standing one doesn't" {
  set_time_limit(120s)
  you = Player()
  expect gazes(you, [agnes, basil, consuelo, derek]) == [:ahead, :ahead, :ahead, :ahead]
  you.load_up()
  expect gazes(you, [agnes + seated, basil, consuelo, derek]) == [:at_you, :ahead, :ahead, :ahead]
  you.tab.press("a")
  wait(2s)
  expect gazes(you, [agnes, basil + seated, consuelo, derek]) == [:ahead, :at_you, :ahead, :ahead]
}

test "page: a tied llama sits and looks at you, and her potato can't be lobbed yet" {
  set_time_limit(5m)
  var start = Crossing(by_hand(:meadow))
  for potato in 0..11 {
    expect start.pick_up(potato, :pack_on(0))
    wait_seconds(edit start, 1.5)
  }

  you = Player().resuming(meadow_by_hand, start)
  expect you.roll_call().contains("Agnes sits with 11 of 10.")
  expect gazes(you, [agnes + seated, basil]) == [:at_you, :ahead]
  expect you.news() == "The herd is tied, with 30 potatoes to pack."
  you.tab.click("Lob")
  if each(true, false) {
    you.drag(start.cargo.potatoes[top_potato(start, 0)].position, xy(0.0, -570.0))
  } else {
    you.tab.press_in(cloth(), "space")
  }

  wait(1s)
  expect you.news() == "No lob until all 41 are aboard." and you.moves() == "0 moves"
  expect you.is_tied() and you.roll_call().contains("Agnes sits with 11 of 10.")
  you.tab.click("Reload")
  wait(1s)
  expect you.news() != "No lob until all 41 are aboard."
}

test "page: nobody looks at you while the herd is walking" {
  set_time_limit(120s)
  you = Player()
  you.load_up()
  you.tab.press_in(cloth(), "space")
  wait(1900ms)

  // By now the camera is following the herd, so the same lob off the page shows where to look.
  var twin = with_extra_on(0, trail: Pass.meadow.trail())
  expect throw_from(edit twin, 0, xy(0.0, -340.0))
  wait_seconds(edit twin, 1.9)
  box = you.tab.bounding_box(cloth())
  following = Player { ..you, camera: Camera(twin, xy(box.width, box.height)) }
  expect you.news() == "Nobody is carrying it. The herd strolls on."
  expect gazes(following, twin.herd.llamas.map(llama => llama.head()))
    == [:ahead, :ahead, :ahead, :ahead]
}

// The shades down some columns of a face, which run through its eyes, nose and mouth.
fn expression(you: Player, head: Vector, columns: [(F64, Int, Int)]) -> List<Int> {
  var shades = List<Int>()
  for (across, top, bottom) in columns {
    for down in top..=bottom by 2 { shades.push(you.color(head + xy(across, F64(down))).g) }
  }

  shades
}

fn expressions(you: Player) -> (List<Int>, List<Int>) {
  stare =
    expression(you, basil + seated, [(-3.5, -8, 8), (3.0, 8, 24), (8.0, 8, 24), (19.5, -8, 8)])
  profile = expression(you, agnes, [(7.0, -10, 6), (25.0, 4, 14), (33.0, 2, 12)])
  (stare, profile)
}

test "page: neither a wait, a lob, a heavier load nor a spill changes an expression" {
  set_time_limit(5m)
  you = Player()

  // Derek's potato seats Basil. The spare stays on the ground, so that nobody will move.
  you.tab.click("Restack")
  you.drag(xy(-672.0, -210.0), xy(-224.0, -150.0))
  you.tab.click("Lob")
  wait(3s)
  you.point(spare_potato)
  expect gazes(you, [agnes, basil + seated]) == [:ahead, :at_you]
  first = expressions(you)
  for _ in 0..5 {
    wait(700ms)
    expect expressions(you) == first
  }

  you.drag(xy(-448.0, -235.0), xy(-680.0, -500.0))
  you.point(spare_potato)
  wait(500ms)
  expect you.moves() == "1 move" and expressions(you) == first
  wait(3s)
  expect you.news() == "2 potatoes have spilled." and expressions(you) == first

  you.drag(spare_potato, xy(-224.0, -150.0))
  you.point(spare_potato)
  wait(1s)
  expect you.roll_call().contains("Basil sits with 12 of 10.") and expressions(you) == first
}
