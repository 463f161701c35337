// The scenery has far too many stitches to paint in every frame. So it's painted a square at a
// time, as each one comes into view, and the squares are kept until they've scrolled away.
import browser
import ../camera { Camera }
import ../rules/passes { Pass }
import ./curves { Bounds }
import ./embroidery { Embroidery }
import ./needle { Pen }
import ./palette
import ./scenery

const tile_pixels = 384.0

pub type Backdrop {
  pass: Pass,
  work: Embroidery,
  wool: CanvasPattern,
  tiles: Map<(Int, Int), HTMLCanvasElement>,
  zoom: F64 = 0.0,
}

pub fn Backdrop.new(pass: Pass, pixel_ratio: F64) -> Backdrop {
  Backdrop { pass, work: scenery.of(pass), wool: needle.wool(pixel_ratio), tiles: Map() }
}

// Paints the part of the cloth whose top left corner is `left` and `top` pixels from its origin.
pub fn Backdrop.paint(self, pen: Pen, left: F64, top: F64, zoom: F64) {
  (width, height) = (F64(pen.canvas.width), F64(pen.canvas.height))
  pen.fill_style = palette.of(@pass).cloth.css()
  pen.fill_rect(0, 0, width, height)
  pen.set_transform(zoom, 0, 0, zoom, -left, -top)
  needle.paint(pen, @work, Bounds {
    left: left / zoom,
    top: top / zoom,
    right: (left + width) / zoom,
    bottom: (top + height) / zoom,
  })

  pen.set_transform(1, 0, 0, 1, -left, -top)
  pen.fill_style = @wool
  pen.fill_rect(left, top, width, height)
  pen.set_transform(zoom, 0, 0, zoom, -left, -top)
}

// Gives the same picture as `paint`, from the squares.
pub fn Backdrop.show(edit self, pen: Pen, left: F64, top: F64, zoom: F64) {
  if zoom != @zoom { @tiles = Map() }
  @zoom = zoom
  (first, last) = (tile_at(left), tile_at(left + F64(pen.canvas.width)))
  @tiles.retain(((column, _), _) => column >= first - 1)
  pen.set_transform(1, 0, 0, 1, -left, -top)

  // One square of the next column is painted early in each frame, so they aren't all due at once.
  var may_work_ahead = true
  for row in tile_at(top)..=tile_at(top + F64(pen.canvas.height)) {
    for column in first..=last {
      pen.draw_image(@tile(column, row), F64(column) * tile_pixels, F64(row) * tile_pixels)
    }

    if may_work_ahead and not @tiles.has((last + 1, row)) {
      _ = @tile(last + 1, row)
      may_work_ahead = false
    }
  }

  pen.set_transform(zoom, 0, 0, zoom, -left, -top)
}

fn tile_at(pixel: F64) -> Int { (pixel / tile_pixels).floor().to_int_clamped(-1000, 1000) }

fn Backdrop.tile(edit self, column: Int, row: Int) -> HTMLCanvasElement {
  if @tiles.get((column, row)) is some(tile) { return tile }
  pen = needle.spare_pen(tile_pixels, tile_pixels)
  @paint(pen, F64(column) * tile_pixels, F64(row) * tile_pixels, @zoom)
  @tiles[(column, row)] = pen.canvas
  pen.canvas
}
