// Paints embroidery on a canvas, so that it looks like thread and felt.
import browser
import math { tau }
import random
import ../rules/vector { Vector, polar, xy }
import ./curves { Bounds }
import ./dye { Dye }
import ./embroidery { Embroidery, Stitch, longest_stitch }

pub type Pen = CanvasRenderingContext2D

const shadow = "rgb(30 14 8 / 0.3)"

// Neighboring stitches take turns with these, as if the yarn had been dyed by hand.
const sheens = [0.12, 0.26, 0.04]

const swatch_size = 192

// A pen on a new canvas that isn't on the page.
pub fn spare_pen(width: F64, height: F64) -> Pen {
  canvas = document.create_element("canvas")
  canvas.width = max(width.ceil(), 1.0)
  canvas.height = max(height.ceil(), 1.0)
  canvas.get_context("2d") else panic("this browser can't draw on a canvas")
}

// Only what could show inside `area` is painted.
pub fn paint(pen: Pen, work: Embroidery, area: Bounds) {
  reach = area.padded(longest_stitch)
  pen.line_cap = :round
  for layer in work.layers {
    match layer {
      :felt(dye, outline) => paint_felt(pen, dye, outline)
      :thread(dye, width, stitches) => if stitches.any(stitch => reach.has(stitch.from)) {
        for turn in 0..sheens.size {
          paint_thread(pen, dye, width, taking_turn(stitches, turn, reach), sheens[turn])
        }
      }
    }
  }
}

fn taking_turn(stitches: [Stitch], turn: Int, area: Bounds) -> List<Stitch> {
  var chosen = List<Stitch>()
  for i in turn..stitches.size by sheens.size {
    if area.has(stitches[i].from) { chosen.push(stitches[i]) }
  }

  chosen
}

fn paint_felt(pen: Pen, dye: Dye, outline: [Vector]) {
  pen.begin_path()
  for point in outline { pen.line_to(point.x, point.y) }

  pen.close_path()
  pen.line_join = :round
  pen.stroke_style = "rgb(30 14 8 / 0.11)"
  for width in [7.0, 3.0] {
    pen.line_width = width
    pen.stroke()
  }

  pen.fill_style = dye.css()
  pen.fill()
}

// A stitch casts a shadow, is dark where it dips into the cloth, and catches the light on top.
fn paint_thread(pen: Pen, dye: Dye, width: F64, stitches: [Stitch], sheen: F64) {
  if stitches.is_empty() { return }
  stroke(pen, stitches, shadow, width, xy(0.5, 1.0), 0.0)
  stroke(pen, stitches, dye.darker(0.1).css(), width, Vector {}, 0.0)
  stroke(pen, stitches, dye.lighter(sheen).css(), width * 0.55, xy(-0.08, -0.14) * width, 0.12)
}

fn stroke(pen: Pen, stitches: [Stitch], style: Str, width: F64, shift: Vector, trim: F64) {
  pen.begin_path()
  for stitch in stitches {
    (from, to) = (stitch.from.toward(stitch.to, trim), stitch.to.toward(stitch.from, trim))
    pen.move_to(from.x + shift.x, from.y + shift.y)
    pen.line_to(to.x + shift.x, to.y + shift.y)
  }

  pen.stroke_style = style
  pen.line_width = width
  pen.stroke()
}

// A see-through square of twill and stray fibers. Whatever it's repeated over looks like wool.
pub fn wool(pixel_ratio: F64) -> CanvasPattern {
  side = (F64(swatch_size) * pixel_ratio).round()
  pen = spare_pen(side, side)
  pen.scale(side / F64(swatch_size), side / F64(swatch_size))
  var rng = random.new(41)
  for row in 0..swatch_size / 2 {
    slub = rng.float()
    for column in 0..swatch_size / 2 {
      strength = 0.015 + 0.05 * rng.float() + 0.025 * slub
      pen.fill_style = if (row + column) % 4 < 2 {
        "rgb(255 250 235 / {strength})"
      } else {
        "rgb(40 20 10 / {strength})"
      }

      pen.fill_rect(column * 2, row * 2, 2, 2)
    }
  }

  pen.line_width = 0.6
  for fiber in 0..260 {
    root = xy(rng.float(), rng.float()) * F64(swatch_size)
    (bend, tip) = (root + polar(6.0, tau * rng.float()), root + polar(10.0, tau * rng.float()))
    pen.stroke_style = if fiber % 3 == 0 {
      "rgb(40 20 10 / 0.1)"
    } else {
      "rgb(255 250 235 / 0.13)"
    }

    pen.begin_path()
    pen.move_to(root.x, root.y)
    pen.quadratic_curve_to(bend.x, bend.y, tip.x, tip.y)
    pen.stroke()
  }

  pen.create_pattern(pen.canvas, "repeat") else panic("a canvas can always be repeated")
}
