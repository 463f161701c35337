// Draws one frame of the game.
import browser
import ../camera { Camera }
import ../rules/crossing { Crossing }
import ../rules/forecast
import ../rules/lob { Lob }
import ../rules/passes { Pass }
import ./backdrop { Backdrop }
import ./dye { cochineal, cream }
import ./embroidery { Embroidery }
import ./figures { Figures }
import ./marks
import ./needle { Pen }

pub data Scene { crossing: read Crossing, camera: Camera, next_to_fly: Int?, planned_lob: Lob? }

// What's kept from one frame of a trail to the next.
pub type Picture { pub readonly pass: Pass, backdrop: Backdrop, figures: Figures? = none }

pub fn Picture.new(pass: Pass, pixel_ratio: F64) -> Picture {
  Picture { pass, backdrop: Backdrop(pass, pixel_ratio) }
}

pub fn Picture.draw(edit self, pen: Pen, scene: Scene, pixel_ratio: F64) {
  (crossing, area) = (scene.crossing, scene.camera.area)
  zoom = scene.camera.scale * pixel_ratio
  @backdrop.show(pen, (area.left * zoom).round(), (area.top * zoom).round(), zoom)
  needle.paint(pen, behind_the_herd(crossing), area)
  if @figures?.zoom != zoom { @figures = Figures(crossing, zoom) }
  if edit @figures is some(cast) { cast.draw(pen, crossing, scene.camera) }
  needle.paint(pen, guides(@pass, scene), area)
}

fn behind_the_herd(crossing: Crossing) -> Embroidery {
  var work = Embroidery()
  marks.arcs(edit work, crossing.arcs)
  work
}

fn guides(pass: Pass, scene: Scene) -> Embroidery {
  cargo = scene.crossing.cargo
  var work = Embroidery()
  for id, place in cargo.manifest.places {
    if place != :spilled and scene.next_to_fly != id { continue }
    center = scene.camera.pinned(cargo.potatoes[id].position)
    marks.ring(
      edit work,
      if place == :spilled { cochineal } else { cream },
      center,
      scene.crossing.seconds(),
    )
  }

  if scene.planned_lob is some(lob) {
    marks.chalk(edit work, forecast.of(scene.crossing, lob), pass.chalk_seconds)
  }

  work
}
