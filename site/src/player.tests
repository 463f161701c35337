// Steps for the page tests, which are given in the cloth's own coordinates.
import json
import test_tabs { BrowserTab, TestColor, css, open_blank_tab, wait }
import ./camera { Camera }
import ./controls/keyboard
import ./rules/crossing { Crossing, SavedCrossing }
import ./rules/hand { Errand }
import ./rules/march { hairs_per_unit }
import ./rules/passes { Pass, Route }
import ./rules/terrain { Bridge, Terrain }
import ./rules/trail { Trail, Way }
import ./rules/vector { Vector, xy }

// `camera` is where the page's camera is until the herd moves. Few frames make a test quick.
pub data Player { tab: BrowserTab, camera: Camera, frame_rate: Int }

const slow_frame_rate = 10

pub const spare_potato = xy(190.0, -13.0)

pub fn cloth() -> Text { css("#cloth") }

// Players who name the same browser share its storage.
pub fn Player.new(browser: Str = "tab") -> Player {
  tab = open_blank_tab(browser: browser)
  tab.resize(1100, 640)
  tab.add_touch_screen()
  tab.visit("/")
  tab.set_frame_rate(slow_frame_rate)
  wait(200ms)
  box = tab.bounding_box(cloth())
  camera = Camera(Crossing(Pass.meadow.trail()), xy(box.width, box.height))
  Player { tab, camera, frame_rate: slow_frame_rate }
}

// The same player, at a rate that lasts even if the page is reloaded.
pub fn Player.at_frame_rate(self, frame_rate: Int) -> Player {
  @tab.set_frame_rate(frame_rate)
  Player { ..self, frame_rate }
}

// A player with a window of this size, and a real screen's 60 frames a second.
pub fn Player.at_full_rate(width: Int = 1280, height: Int = 720) -> Player {
  you = Player().at_frame_rate(60)
  you.tab.resize(width, height)
  wait(200ms)
  you.watching(Crossing(Pass.meadow.trail()))
}

// A full-rate player in the hand-packed meadow, who is left in Agnes's close-up.
pub fn Player.with_agnes_carrying(count: Int) -> Player {
  you = Player.at_full_rate()
  you.choose(:meadow, way: :hand_packed)
  you.tab.press("c")
  for _ in 0..count {
    for key in ["f", "space"] { you.tab.press(key) }

    wait(1500ms)
  }

  you
}

// The point of the cloth that's at these pixels of the window.
pub fn Player.pixel(self, x: Int, y: Int) -> Vector {
  box = @tab.bounding_box(cloth())
  @camera.cloth_point(xy(F64(x) - box.x, F64(y) - box.y))
}

// The herd is at the trail's end, and the hand is about to put the last potato aboard.
pub fn Player.about_to_finish(pass: Pass) -> Player {
  trail = pass.trail()
  var saved = Crossing(Trail { ..trail, terrain: seen_from_its_end(trail), branches: [] }).save()
  saved.herd.distance = trail.length * hairs_per_unit
  for edit potato in saved.cargo.potatoes { potato.position.x += F64(trail.length) }

  var crossing = Crossing.resume(trail, saved) else panic("the save was refused")
  expect crossing.reload(40)
  you = Player()
  you.choose(pass)
  you.store_crossing(Route { pass }, crossing)
  you.reload_page()
  you
}

fn seen_from_its_end(trail: Trail) -> Terrain {
  length = F64(trail.length)
  Terrain {
    waypoints: trail.terrain.waypoints.map(point => point - xy(length, 0.0)),
    bridges: trail.terrain.bridges.map(span => Bridge {
      from: span.from - length,
      to: span.to - length,
    }),
  }
}

// The same player, once the page's camera has followed the herd to there.
pub fn Player.watching(self, crossing: Crossing) -> Player {
  box = @tab.bounding_box(cloth())
  Player { ..self, camera: Camera(crossing, xy(box.width, box.height)) }
}

// The same, in a close-up.
pub fn Player.looking_at(self, crossing: Crossing, llama: Int) -> Player {
  box = @tab.bounding_box(cloth())
  Player { ..self, camera: Camera.close_up(crossing, llama, xy(box.width, box.height)) }
}

pub fn Player.touch(self, at: Vector) {
  @tab.finger_down(cloth(), @on_screen(at).x, @on_screen(at).y)
  @tab.finger_up()
}

pub fn Player.swipe(self, from: Vector, to: Vector) {
  @tab.finger_down(cloth(), @on_screen(from).x, @on_screen(from).y)
  @tab.finger_move(cloth(), @on_screen(to).x, @on_screen(to).y)
  @tab.finger_up()
}

pub fn Player.on_screen(self, point: Vector) -> Vector {
  (point - xy(@camera.area.left, @camera.area.top)) * @camera.scale
}

pub fn Player.point(self, at: Vector) { @tab.point_at(cloth(), @on_screen(at).x, @on_screen(at).y) }

pub fn Player.hold(self, from: Vector, to: Vector) {
  @point(from)
  @tab.pointer_down()
  @point(to)
}

pub fn Player.drag(self, from: Vector, to: Vector) {
  @hold(from, to)
  @tab.pointer_up()
}

// This gives the spare potato to Agnes, who is nearest.
pub fn Player.load_up(self) {
  @tab.click("Reload")
  wait(2s)
}

pub fn Player.choose(self, pass: Pass, way: Way = :ready_packed) {
  @tab.click("Trails")
  @tab.click("{pass.title}, {way.title}")
}

// Stores a crossing as the one that was being played, and opens the page on it.
pub fn Player.resuming(self, route: Route, crossing: Crossing) -> Player {
  @choose(route.pass, way: route.way)
  @store_crossing(route, crossing)
  @reload_page()
  wait(200ms)
  @watching(crossing)
}

pub fn Player.start_over(self) {
  @tab.click("Start over")
  @tab.click("Yes, start over")
}

// What Trails says of each crossing that's under way.
pub fn Player.under_way(self, way: Way = :ready_packed) -> List<(Pass, Text)> {
  @tab.click("Trails")
  var lines = List<(Pass, Text)>()
  for pass in Pass.all {
    for line in @tab.texts(css("[aria-label='{pass.title}, {way.title}'] .under-way")) {
      lines.push((pass, line))
    }
  }

  @tab.click("Close")
  lines
}

// What Trails says of each best crossing.
pub fn Player.bests(self, way: Way) -> List<Text> {
  @tab.click("Trails")
  bests = @tab.texts(css("[aria-label$='{way.title}'] .best small"))
  @tab.click("Close")
  bests
}

// This loads up, and aims a high lob a little way ahead.
pub fn Player.play_the_opening(self) {
  @tab.press("r")
  wait(2s)
  for _ in 0..3 { @tab.press("up") }

  for _ in 0..9 { @tab.press("right") }
}

pub fn Player.lob_and_wait(self) {
  @tab.press("space")
  wait(4s)
}

// Lobs at the same spot on the screen every time, and reloads whatever spills. It returns how many
// lobs that took, and how many potatoes it reloaded.
pub fn Player.muddle_across(self) -> (Int, Int) {
  @load_up()
  @lob_across()
}

// The same, once all 41 are aboard.
pub fn Player.lob_across(self) -> (Int, Int) {
  var lobs = 0, reloaded = 0
  for _ in 0..40 {
    news = @news()
    if news.ends_with("delivered.") { break }
    if news.ends_with("spilled.") or news.ends_with("given up.") {
      reloaded += news.cut(' ').0.to_int() else panic("the news starts with a count")
      @tab.click("Reload")
    } else if news.ends_with("sat down.") {
      @drag(xy(-110.0, -640.0), xy(-110.0, -640.0))
      lobs += 1
      wait(2s)
    }

    wait(2s)
  }

  (lobs, reloaded)
}

// A tab forgets its frame rate when it's reloaded.
pub fn Player.reload_page(self) {
  @tab.reload()
  @tab.set_frame_rate(@frame_rate)
}

// These are the keys that someone might still be pressing when a dialog opens.
pub fn Player.press_every_key(self) {
  for command in keyboard.commands { @tab.press(command.keys) }

  @tab.press("enter")
}

pub fn Player.color(self, at: Vector) -> TestColor {
  @tab.color_at(cloth(), @on_screen(at).x, @on_screen(at).y)
}

pub fn Player.trail(self) -> Text { @tab.texts(css("hgroup p")).join("") }
pub fn Player.way(self) -> Text { @tab.texts(css("header .way")).join("") }
pub fn Player.news(self) -> Text { @tab.texts(css("[role=status] b")).join("") }
pub fn Player.warnings(self) -> List<Text> { @tab.texts(css("[role=alert]")) }
pub fn Player.moves(self) -> Text { @tab.texts(css(".moves b")).join("") }
pub fn Player.roll_call(self) -> Text { @tab.name_of(cloth()) }

// Whose basket is in close-up, if anyone's is.
pub fn Player.close_up(self) -> List<Text> { @tab.texts(css(".herd [aria-pressed=true]")) }

pub fn Player.is_tied(self) -> Bool { @roll_call().ends_with("The herd is tied to a post.") }

// This is spelled out apart from the game's own key, so that a change to that is noticed.
fn storage_key(route: Route) -> Text { "crossing/{route.name()}" }

pub fn Player.store_crossing(self, route: Route, crossing: Crossing) {
  @tab.store(:local, storage_key(route), json.encode(crossing.save()))
}

// What the browser holds for a route, as the page last saved it.
pub fn Player.stored_save(self, route: Route) -> SavedCrossing {
  text = @tab.stored(:local, storage_key(route)) else panic("nothing is saved")
  json.decode<SavedCrossing>(text)
}

pub fn Player.last_save(self, route: Route) -> Crossing {
  Crossing.resume(route.trail(), @stored_save(route)) else panic("the save was refused")
}

// Unlike hiding the tab, this event doesn't interrupt the hand.
fn Player.prompt_a_save(self) { @tab.fire_event(cloth(), "visibilitychange") }

// The crossing as it stands.
pub fn Player.crossing(self, route: Route) -> Crossing {
  @prompt_a_save()
  @last_save(route)
}

// What the hand is doing. A crossing that's read back from a save has always let go.
pub fn Player.errand(self, route: Route) -> Errand? {
  @prompt_a_save()
  @stored_save(route).hand?.errand
}

pub fn Player.percent(self) -> Int {
  @tab.attribute(css("progress"), "value")?.to_int() else panic("the progress bar has no value")
}
