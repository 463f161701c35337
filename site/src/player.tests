// Steps for the page tests, which are given in the cloth's own coordinates.
import test_tabs { BrowserTab, TestColor, css, open_blank_tab, wait }
import ./camera { Camera }
import ./keyboard
import ./rules/crossing { Crossing }
import ./rules/passes { Pass }
import ./rules/vector { Vector, xy }

// `camera` is where the page's camera is until the herd moves.
pub data Player { tab: BrowserTab, camera: Camera }

pub const spare_potato = xy(190.0, -13.0)

pub fn cloth() -> Text { css("#cloth") }

pub fn Player.new() -> Player {
  tab = open_blank_tab()
  tab.resize(1100, 640)
  tab.add_touch_screen()
  tab.visit("/")
  tab.set_frame_rate(10)
  wait(200ms)
  box = tab.bounding_box(cloth())
  Player { tab, camera: Camera(Crossing(Pass.meadow.trail()), xy(box.width, box.height)) }
}

pub fn Player.on_screen(self, point: Vector) -> Vector {
  (point - xy(@camera.area.left, @camera.area.top)) * @camera.scale
}

pub fn Player.point(self, at: Vector) { @tab.point_at(cloth(), @on_screen(at).x, @on_screen(at).y) }

pub fn Player.hold(self, from: Vector, to: Vector) {
  @point(from)
  @tab.pointer_down()
  @point(to)
}

pub fn Player.drag(self, from: Vector, to: Vector) {
  @hold(from, to)
  @tab.pointer_up()
}

// This gives the spare potato to Agnes, who is nearest.
pub fn Player.load_up(self) {
  @tab.click("Reload")
  wait(2s)
}

// These are the keys that someone might still be pressing when a dialog opens.
pub fn Player.press_every_key(self) {
  for command in keyboard.commands { @tab.press(command.keys) }

  @tab.press("enter")
}

pub fn Player.color(self, at: Vector) -> TestColor {
  @tab.color_at(cloth(), @on_screen(at).x, @on_screen(at).y)
}

pub fn Player.news(self) -> Text { @tab.texts(css("[role=status] b")).join("") }
pub fn Player.moves(self) -> Text { @tab.texts(css(".moves b")).join("") }
pub fn Player.roll_call(self) -> Text { @tab.name_of(cloth()) }

pub fn Player.percent(self) -> Int {
  @tab.attribute(css("progress"), "value")?.to_int() else panic("the progress bar has no value")
}
