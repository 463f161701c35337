import test_tabs { css, open_tab, wait }

with test_tabs

test "page: the first trail is worked on oatmeal wool, over green felt" {
  set_time_limit(120s)
  tab = open_tab("/")
  wait(100ms)
  height = tab.bounding_box(css("#cloth")).height
  (sky, earth) =
    (tab.color_at(css("#cloth"), 100.0, 8.0), tab.color_at(css("#cloth"), 900.0, height * 0.89))
  expect sky.r > 210 and sky.r > sky.g > sky.b
  expect earth.g < 120 and earth.g > earth.r
}
