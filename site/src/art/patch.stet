// A patch is a small embroidery that's painted once, and then moved about over the cloth.
import browser
import ../rules/vector { Vector }
import ./curves { Bounds }
import ./embroidery { Embroidery }
import ./needle { Pen }

// Painting it larger than it's shown keeps it sharp when it's turned.
const oversampling = 1.5

pub type Patch { canvas: HTMLCanvasElement, bounds: Bounds }

pub fn Patch.new(work: Embroidery, zoom: F64) -> Patch {
  bounds = work.bounds()
  pen = needle.spare_pen(
    bounds.width() * zoom * oversampling,
    bounds.height() * zoom * oversampling,
  )
  pen.scale(F64(pen.canvas.width) / bounds.width(), F64(pen.canvas.height) / bounds.height())
  pen.translate(-bounds.left, -bounds.top)
  needle.paint(pen, work, bounds)
  Patch { canvas: pen.canvas, bounds }
}

pub fn Patch.draw(self, pen: Pen, origin: Vector, angle: F64 = 0.0) {
  pen.save()
  pen.translate(origin.x, origin.y)
  pen.rotate(angle)
  pen.draw_image(@canvas, @bounds.left, @bounds.top, @bounds.width(), @bounds.height())
  pen.restore()
}
