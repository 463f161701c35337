import test_tabs { css, role, wait }
import ./player { Player }
import ./rules/vector { xy }

with test_tabs

// Lobs at the same spot on the screen every time, and reloads whatever spills. It returns how many
// lobs that took, and how many potatoes it reloaded.
fn muddle_across(you: Player) -> (Int, Int) {
  var lobs = 0, reloaded = 0
  you.load_up()
  for _ in 0..40 {
    news = you.news()
    if news.ends_with("delivered.") { break }
    if news.ends_with("spilled.") {
      reloaded += news.cut(' ').0.to_int() else panic("the news starts with a count")
      you.tab.click("Reload")
    } else if news.ends_with("sat down.") {
      you.drag(xy(-110.0, -640.0), xy(-110.0, -640.0))
      lobs += 1
      wait(2s)
    }

    wait(2s)
  }

  (lobs, reloaded)
}

test "page: crossing a trail gives a score and a sampler, and is remembered" {
  set_time_limit(10m)
  you = Player()
  tab = you.tab
  (lobs, reloaded) = muddle_across(you)
  moves = lobs + reloaded
  you.press_every_key()
  expect tab.texts(css(".score"))
    == ["{moves} moves, against a par of 8: {lobs} lobs, and {reloaded} by hand."]
  earned = if moves <= 8 { 3 } else if moves <= 12 { 2 } else { 1 }
  expect tab.is_visible(role(:img, "{earned} of 3 rosettes")) and you.percent() == 100
  hem = tab.color_at(css("#sampler"), 5.0, 100.0)
  expect hem.a == 255 and hem.r > hem.b + 30
  tab.click("Keep the sampler")
  wait(500ms)
  expect tab.downloads().map(file => file.name) == ["The Home Meadow.png"]

  tab.press("escape")
  you.press_every_key()
  tab.click("See the sampler")
  tab.click("Next trail")
  expect tab.texts(css("hgroup p")) == ["The Windy Gap"] and you.moves() == "0 moves"
  tab.reload()
  expect tab.texts(css("hgroup p")) == ["The Windy Gap"]
  tab.click("Trails")
  expect tab.texts(css(".best small")) == ["Best {moves}, par 8"]
}

test "page: a crossing out of order is entered for its own trail, and only once it's finished" {
  set_time_limit(10m)
  you = Player()
  earlier = `{"fewest_moves":{"meadow":99,"salt_flats":99}}`
  you.tab.store(:local, "logbook", earlier)
  you.tab.click("Trails")
  you.tab.click("The Salt Flats")
  wait(1s)
  expect you.tab.stored(:local, "logbook") == earlier
  (lobs, reloaded) = muddle_across(you)
  you.tab.reload()
  you.tab.click("Trails")
  expect you.tab.texts(css(".best small")) == ["Best 99, par 8", "Best {lobs + reloaded}, par 13"]
}
