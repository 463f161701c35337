import test_tabs { BoundingBox, css, role, wait }
import ./player { Player }
import ./rules/passes { Pass }

with test_tabs

test "page: crossing a trail gives a score and a sampler, and is remembered" {
  set_time_limit(10m)
  you = Player()
  tab = you.tab
  (lobs, reloaded) = you.muddle_across()
  moves = lobs + reloaded
  you.press_every_key()
  expect tab.texts(css(".score"))
    == ["{moves} moves, against a par of 8: {lobs} lobs, and {reloaded} by hand."]
  earned = if moves <= 8 { 3 } else if moves <= 12 { 2 } else { 1 }
  expect tab.is_visible(role(:img, "{earned} of 3 rosettes")) and you.percent() == 100
  hem = tab.color_at(css("#sampler"), 5.0, 100.0)
  expect hem.a == 255 and hem.r > hem.b + 30
  tab.click("Keep the sampler")
  wait(500ms)
  expect tab.downloads().map(file => file.name) == ["The Home Meadow.png"]

  tab.press("escape")
  you.press_every_key()
  tab.click("See the sampler")
  tab.click("Next trail")
  expect tab.texts(css("hgroup p")) == ["The Windy Gap"] and you.moves() == "0 moves"
  tab.reload()
  expect tab.texts(css("hgroup p")) == ["The Windy Gap"]
  tab.click("Trails")
  expect tab.texts(css(".best small")) == ["Best {moves}, par 8"]
}

test "page: a crossing out of order is entered for its own trail, and only once it's finished" {
  set_time_limit(10m)
  you = Player()
  earlier = `{"fewest_moves":{"meadow":99,"salt_flats":99}}`
  you.tab.store(:local, "logbook", earlier)
  you.tab.click("Trails")
  you.tab.click("The Salt Flats, Ready-packed")
  wait(1s)
  expect you.tab.stored(:local, "logbook") == earlier
  (lobs, reloaded) = you.muddle_across()
  you.tab.reload()
  you.tab.click("Trails")
  expect you.tab.texts(css(".best small")) == ["Best 99, par 8", "Best {lobs + reloaded}, par 13"]
}

fn middle(box: BoundingBox) -> F64 { box.x + box.width / 2.0 }

test "page: the meadow's title, sampler and rosettes share one center line" {
  set_time_limit(5m)
  tab = Player.about_to_finish(:meadow).tab
  wait(3s)
  for (width, height) in [(1280, 720), (1920, 1080), (390, 800)] {
    tab.resize(width, height)
    (title, sampler) = (tab.bounding_box(css(".arrival h2")), tab.bounding_box(css("#sampler")))
    second_rosette = tab.bounding_boxes(css(".arrival .rosettes svg"))[1]
    expect middle(sampler).is_near(middle(title), 1.0)
    expect middle(second_rosette).is_near(middle(title), 1.0)
    expect second_rosette.y >= sampler.y + sampler.height
  }
}

test "page: on every trail and in any window, the arrival is one centered column" {
  set_time_limit(10m)
  tab = Player.about_to_finish(each(Pass.all)).tab
  wait(3s)

  // A hidden tab is still laid out, but doesn't stitch the cloth again at each size.
  tab.hide()
  for width in [320, 390, 740, 1024, 1280, 1920, 3440] {
    for height in [300, 480, 600, 720, 1080, 1440] {
      tab.resize(width, height)
      title = tab.bounding_box(css(".arrival h2"))
      var bottom = title.y + title.height
      for part in [".way", "#sampler", ".rosettes :nth-child(2) svg", ".score", "footer"] {
        box = tab.bounding_box(css(".arrival {part}"))
        expect middle(box).is_near(middle(title), 1.0) and box.y >= bottom
        bottom = box.y + box.height
      }

      expect not tab.overflows_horizontally(css(".arrival"))
    }
  }
}

test "page: the last trail leads back to the ready-packed meadow" {
  set_time_limit(10m)
  you = Player.about_to_finish(:market_road).at_frame_rate(60)
  you.tab.resize(1280, 720)
  wait(3s)
  expect you.tab.is_visible("The market took forty. You may carry the other one home.")
  you.tab.click("Back to the farm")
  expect (you.trail(), you.way(), you.moves()) == ("The Home Meadow", "Ready-packed", "0 moves")
}

test "page: once every trail has been crossed, the page opens at the meadow" {
  set_time_limit(5m)
  you = Player.at_full_rate()
  records = Pass.all.map(pass => "\"{pass.name}\":30").join(",")
  you.tab.store(:local, "logbook", `{"fewest_moves":{` + records + "}}")
  you.choose(:gorge)
  you.reload_page()
  expect (you.trail(), you.way(), you.moves()) == ("The Home Meadow", "Ready-packed", "0 moves")
  expect you.bests(:ready_packed).size == 7
}
