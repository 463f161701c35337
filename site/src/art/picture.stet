// Draws one frame of the game.
import browser
import ../camera { Camera }
import ../rules/crossing { Crossing }
import ../rules/passes { Pass }
import ./backdrop { Backdrop }
import ./figures { Figures }
import ./needle { Pen }

// What's kept from one frame of a trail to the next.
pub type Picture { pub readonly pass: Pass, backdrop: Backdrop, figures: Figures? = none }

pub fn Picture.new(pass: Pass, pixel_ratio: F64) -> Picture {
  Picture { pass, backdrop: Backdrop(pass, pixel_ratio) }
}

pub fn Picture.draw(edit self, pen: Pen, crossing: Crossing, camera: Camera, pixel_ratio: F64) {
  zoom = camera.scale * pixel_ratio
  @backdrop.show(pen, (camera.area.left * zoom).round(), (camera.area.top * zoom).round(), zoom)
  if @figures?.zoom != zoom { @figures = Figures(crossing, zoom) }
  if edit @figures is some(cast) { cast.draw(pen, crossing, camera) }
}
