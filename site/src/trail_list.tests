import test_tabs { css, role, wait }
import ./player { Player, spare_potato }
import ./rules/vector { xy }

with test_tabs

test "page: the list shows each trail's best, and starts the one that's chosen" {
  set_time_limit(120s)
  you = Player()
  you.tab.store(:local, "logbook", `{"fewest_moves":{"meadow":13,"gorge":15}}`)
  you.tab.click("Trails")
  expect you.tab.texts(css(".best small")) == ["Best 13, par 8", "Best 15, par 15"]
  expect [1, 2, 3].map(earned => you.tab.count(role(:img, "{earned} of 3 rosettes"))) == [1, 0, 1]
  you.tab.click("The Salt Flats, Ready-packed")
  expect you.roll_call().ends_with("Fausto stands with 20 of 20. Agnes stands with 20 of 20.")
}

test "page: starting over in the middle of a lob puts everything back" {
  set_time_limit(120s)
  you = Player()
  you.load_up()
  you.drag(spare_potato, xy(0.0, -570.0))
  wait(1s)
  expect you.percent() > 0
  you.start_over()
  wait(500ms)
  expect you.news() == "One potato is left over."
    and you.moves() == "0 moves"
    and you.percent() == 0
}

test "page: pressing a dialog's button twice doesn't lose your crossing" {
  set_time_limit(5m)
  you = Player()
  you.load_up()
  you.drag(spare_potato, xy(0.0, -570.0))
  wait(3s)
  key = each("enter", "space")
  you.tab.press_in(each("Trails", "How to play"), key)
  you.tab.press(key)
  expect not you.tab.is_visible(role(:dialog, "Trails"))
  expect you.moves() == "1 move" and you.percent() == 15
}
