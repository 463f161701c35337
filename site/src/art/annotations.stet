// What play adds to the cloth: the arcs of past lobs, the tailor's chalk for the next one, the
// close-up's tape, and the rings and the pin that pick things out.
import ../rules/crossing { Arc, Crossing }
import ../rules/forecast { Forecast }
import ../rules/hollows { Hollows, mark_x }
import ../rules/llama { Llama }
import ../rules/tumble { step_seconds }
import ../rules/vector { Vector, xy }
import ./curves { bow, closed, oval, placed, points, spaced }
import ./dye { Dye, cochineal, cream, marigold, rose, teal }
import ./embroidery { Embroidery, Stitch, running_stitches }
import ./llama_motifs { coat_of }

const chalk_blue = Dye(0x27437f)
const hollow_green = Dye(0x1c7a45)
const arc_threads = [cochineal.lighter(0.08), teal, marigold.mixed(cochineal, 0.25), rose]

const arc_width = 3.4
const arc_pitch = 22.0

pub fn arcs(edit work: Embroidery, flown: [Arc]) {
  for i, arc in flown {
    work.sew(arc_threads[i % arc_threads.size], arc_width, arc_stitches(arc.points))
  }
}

// Where a lob comes down over its own way up, more stitches would only fill in the gaps.
fn arc_stitches(path: [Vector]) -> List<Stitch> {
  stitches = running_stitches(path, arc_pitch)
  peak = stitches.find_where(stitch => stitch.to.y > stitch.from.y) else stitches.size
  way_up = stitches[..peak]
  way_up + stitches[peak..].filter(stitch => not retraces(stitch, way_up))
}

fn retraces(stitch: Stitch, way_up: [Stitch]) -> Bool {
  if way_up.is_empty() { return false }
  middle = stitch.from.toward(stitch.to, 0.5)
  level = min(way_up.partition_point(other => other.to.y > middle.y), way_up.size - 1)
  offset = middle - way_up[level].from.toward(way_up[level].to, 0.5)
  offset.x.abs() < 2.0 * arc_width and offset.y.abs() < arc_pitch
}

// Dots show the first `seconds` of the flight, and a bowl shows where each basket will have got to.
pub fn chalk(edit work: Embroidery, ahead: Forecast, seconds: F64) {
  shown = (seconds / step_seconds).to_int_clamped(1, ahead.path.size)
  is_whole = shown == ahead.path.size
  for number, llama in ahead.herd.llamas {
    bowl(edit work, llama, is_whole and ahead.catcher == number)
  }

  dots = spaced(ahead.path[..shown], 17.0)
  work.knots(cream, 7.5, dots)
  work.knots(chalk_blue, 4.5, dots)
  if is_whole and ahead.catcher is none {
    end = ahead.path[shown - 1]
    for arm in [xy(10.0, 10.0), xy(10.0, -10.0)] {
      work.straight(cochineal, 5.0, end - arm, end + arm)
    }
  }
}

fn bowl(edit work: Embroidery, llama: Llama, will_catch: Bool) {
  middle = llama.top_of_load() - xy(0.0, 52.0)
  line = bow(middle - xy(42.0, 0.0), middle + xy(0.0, 42.0), middle + xy(42.0, 0.0))
  dye = coat_of(llama.character).blanket
  if will_catch { work.felt(dye.lighter(0.25), line) }
  work.line(:back, cream, 8.0, line)
  work.line(:back, dye, 4.5, line)
}

// A tape over the pile has a green knot wherever a potato would stay, and a red cross elsewhere.
pub fn tape(edit work: Embroidery, crossing: Crossing, found: Hollows) {
  llama = crossing.herd.llamas[found.llama]
  height = crossing.cargo.height_to_clear(found.llama, llama)
  middle = xy(llama.top_of_load().x, llama.basket().origin.y - height - 32.0)
  work.felt(cream.lighter(0.5), placed(points("-53,-11 53,-11 53,11 -53,11"), middle))
  for mark, stays in found.stays {
    center = xy(mark_x(crossing, found.llama, mark), middle.y)
    if stays {
      work.knots(hollow_green, 10.5, [center])
    } else {
      for arm in [xy(3.8, 5.0), xy(3.8, -5.0)] {
        work.straight(cochineal, 2.4, center - arm, center + arm)
      }
    }
  }
}

// A slowly turning ring, which picks out a potato that's waiting for the player.
pub fn ring(edit work: Embroidery, dye: Dye, center: Vector, seconds: F64) {
  circle = oval(Vector {}, 29.0, 29.0).map(point => center + point.rotated(seconds * 0.8))
  work.running(dye, 3.4, closed(circle), pitch: 18.2)
}

// Shows the point that stands in for the pointer.
pub fn pin(edit work: Embroidery, center: Vector) {
  for (dye, width) in [(cream, 9.0), (chalk_blue, 4.5)] {
    for arm in [xy(14.0, 0.0), xy(0.0, 14.0)] {
      work.straight(dye, width, center - arm, center + arm)
    }
  }
}
