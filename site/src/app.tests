import test_tabs { css, open_tab, wait }
import ./player { Player }
import ./rules/vector { Vector, xy }

with test_tabs

test "page: the first trail is worked on oatmeal wool, over green felt" {
  set_time_limit(120s)
  tab = open_tab("/")
  wait(100ms)
  height = tab.bounding_box(css("#cloth")).height
  (sky, earth) =
    (tab.color_at(css("#cloth"), 100.0, 8.0), tab.color_at(css("#cloth"), 900.0, height * 0.89))
  expect sky.r > 210 and sky.r > sky.g > sky.b
  expect earth.g < 120 and earth.g > earth.r
}

test "page: the README's first lob goes as it says" {
  set_time_limit(10m)
  you = Player.at_full_rate()
  expect you.trail() == "The Home Meadow"
  you.tab.press("r")
  wait(each(2s, 6s))
  expect you.news() == "Agnes has counted 11, and has sat down."
  you.tab.press("space")
  wait(5s)
  expect you.news() == "Basil has counted 11, and has sat down." and you.moves() == "1 move"
}

test "page: a lob leaves an arc of red running stitch where it flew" {
  set_time_limit(120s)
  you = Player()

  // The spare potato is still on the ground, so neither the herd nor the camera will move.
  peak = xy(-100.0, -530.0)
  expect not is_red_near(you, peak)
  you.drag(xy(0.0, -235.0), peak)
  wait(2s)
  expect is_red_near(you, peak) and you.percent() == 0
}

fn is_red_near(you: Player, point: Vector) -> Bool {
  for across in -9..=9 by 3 {
    for down in 1..=5 by 2 {
      color = you.color(point + xy(F64(across), F64(down)))
      if color.r > color.g + 70 { return true }
    }
  }

  false
}

test "page: the sound stays off once it's turned off" {
  set_time_limit(120s)
  tab = Player().tab
  expect tab.attribute("Sound", "aria-pressed") == "true"
  tab.click("Sound")
  tab.reload()
  expect tab.attribute("Sound", "aria-pressed") == "false"
}

test "page: it fits a phone either way up, and leaves most of the screen to the cloth" {
  set_time_limit(120s)
  tab = Player().tab
  for (width, height) in [(360, 740), (740, 360)] {
    tab.resize(width, height)
    wait(200ms)
    expect not tab.overflows_horizontally(css("html"))
    expect tab.bounding_box(css("#cloth")).height > 0.66 * F64(height)
  }
}

// How much of a row of points across a llama's blanket is white, and how much is red.
fn blanket_colors(you: Player, middle: Vector) -> (Int, Int) {
  colors = List.filled_by(24, i => you.color(middle + xy(3.0 * F64(i) - 36.0, 0.0)))
  (colors.count(color => color.g > 200), colors.count(color => color.r > color.g + 50))
}

test "page: the llama with the extra potato is drawn on the ground, with its count in red" {
  set_time_limit(120s)
  you = Player()
  seated_blanket = xy(0.0, -36.0)
  expect blanket_colors(you, seated_blanket).1 < 3
  you.load_up()
  (white, red) = blanket_colors(you, seated_blanket)
  expect white > 5 and red >= 3
  expect blanket_colors(you, xy(-224.0, -90.0)).1 == 0
}

test "page: clicking and typing at random breaks nothing" {
  set_time_limit(5m)
  Player().tab.run_random_steps(30)
}

test "page: How to Play explains the close-up and hand-packing, and lists the close-up's keys" {
  set_time_limit(120s)
  tab = Player().tab
  tab.click("How to play")
  headings = tab.texts(css(".help li b"))
  expect headings.has("Close-up.") and headings.has("Hand-packed.")
  expect tab.has_text(css(".help .shortcuts"), "Close-up: fetch a spill")
}
