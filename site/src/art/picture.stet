// Draws one frame of the game.
import browser
import ../camera { Camera }
import ../rules/crossing { Crossing }
import ../rules/forecast
import ../rules/hollows { Hollows }
import ../rules/llama { Spring }
import ../rules/lob { Lob }
import ../rules/passes { Pass, Route }
import ../rules/tumble { step_seconds }
import ../rules/vector { Vector }
import ./backdrop { Backdrop }
import ./curves { Bounds }
import ./dye { cochineal, cream }
import ./embroidery { Embroidery }
import ./figures { Figures }
import ./annotations
import ./needle { Pen }
import ./obstacles
import ./palette

pub data Scene {
  crossing: read Crossing,
  camera: Camera,
  next_to_fly: Int? = none,
  planned_lob: Lob? = none,
  pin: Vector? = none,
  hollows: Hollows? = none,
}

// What's kept from one frame of a trail to the next.
pub type Picture {
  pub readonly route: Route,
  backdrop: Backdrop,
  figures: Figures? = none,

  // How far each branch is bent, as of `seconds` into the crossing.
  branches: List<Spring>,
  seconds: F64 = 0.0,
}

pub fn Picture.new(route: Route, pixel_ratio: F64) -> Picture {
  Picture {
    route,
    backdrop: Backdrop(route.pass, pixel_ratio),
    branches: route.trail().branches.map(_ => Spring {}),
  }
}

pub fn Picture.draw(edit self, pen: Pen, scene: Scene, pixel_ratio: F64) {
  (crossing, area) = (scene.crossing, scene.camera.area)
  zoom = scene.camera.scale * pixel_ratio
  @backdrop.show(pen, (area.left * zoom).round(), (area.top * zoom).round(), zoom)
  @swing_branches(crossing)
  needle.paint(pen, @weather(crossing, area), area)
  needle.paint(pen, @behind_the_herd(crossing), area)
  if @figures?.zoom != zoom { @figures = Figures(crossing, zoom) }
  if edit @figures is some(cast) { cast.draw(pen, crossing, scene.camera) }
  needle.paint(pen, guides(@route.pass, scene), area)
}

// A branch follows the llama that's pushing it, and whips back when that one ducks.
fn Picture.swing_branches(edit self, crossing: Crossing) {
  steps = ((crossing.seconds() - @seconds) / step_seconds).round().to_int_clamped(0, 30)
  @seconds = crossing.seconds()
  for number, edit bend in @branches {
    push = obstacles.push_on(number, crossing.herd.march)
    for _ in 0..steps { bend.step(9.0, 0.2) }

    if push > 0.0 { bend = Spring { offset: push } }
  }
}

fn Picture.behind_the_herd(self, crossing: Crossing) -> Embroidery {
  terrain = crossing.herd.terrain
  var work = Embroidery()
  annotations.arcs(edit work, crossing.arcs)
  if crossing.trail.way == :hand_packed {
    obstacles.post(
      edit work,
      terrain,
      if crossing.is_tied() { crossing.herd.llamas[0] } else { none },
    )
  }

  for span in terrain.bridges { obstacles.bridge(edit work, span, terrain) }

  for number, x in crossing.trail.branches {
    obstacles.branch(edit work, terrain.land_at(F64(x)), @branches[number].offset)
  }

  work
}

fn Picture.weather(self, crossing: Crossing, area: Bounds) -> Embroidery {
  var work = Embroidery()
  colors = palette.of(@route.pass)
  dye = colors.words.mixed(colors.cloth, 0.4)
  obstacles.wind(edit work, dye, crossing.trail.wind, crossing.seconds(), area)
  work
}

fn guides(pass: Pass, scene: Scene) -> Embroidery {
  cargo = scene.crossing.cargo
  var work = Embroidery()

  // The heap that's waiting to be packed is plain to see, and rings would only hide it.
  is_heaped = scene.crossing.is_tied() and cargo.manifest.count(:spilled) > 8
  for id, place in cargo.manifest.places {
    if (place != :spilled or is_heaped) and scene.next_to_fly != id { continue }
    center = scene.camera.shown_at(cargo.potatoes[id].position)
    annotations.ring(
      edit work,
      if place == :spilled { cochineal } else { cream },
      center,
      scene.crossing.seconds(),
    )
  }

  if scene.pin is some(point) and scene.crossing.hand is none { annotations.pin(edit work, point) }
  if scene.hollows is some(found) { annotations.tape(edit work, scene.crossing, found) }
  if scene.planned_lob is some(lob) {
    annotations.chalk(edit work, forecast.of(scene.crossing, lob), pass.chalk_seconds)
  }

  work
}
