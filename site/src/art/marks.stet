// What play adds to the cloth: the arcs of past lobs, and the tailor's chalk for the next one.
import ../rules/crossing { Arc }
import ../rules/forecast { Forecast }
import ../rules/llama { Llama }
import ../rules/tumble { step_seconds }
import ../rules/vector { Vector, xy }
import ./curves { bow, closed, oval, spaced }
import ./dye { Dye, cochineal, cream, marigold, rose, teal }
import ./embroidery { Embroidery }
import ./llama_motifs { coat_of }

const chalk_blue = Dye(0x27437f)
const arc_threads = [cochineal.lighter(0.08), teal, marigold.mixed(cochineal, 0.25), rose]

pub fn arcs(edit work: Embroidery, flown: [Arc]) {
  for i, arc in flown {
    work.running(arc_threads[i % arc_threads.size], 3.4, arc.points, pitch: 22.0)
  }
}

// Dots mark the first `seconds` of the flight, and a bowl marks where each basket will have got to.
pub fn chalk(edit work: Embroidery, ahead: Forecast, seconds: F64) {
  shown = (seconds / step_seconds).to_int_clamped(1, ahead.path.size)
  is_whole = shown == ahead.path.size
  for number, llama in ahead.herd.llamas {
    bowl(edit work, llama, is_whole and ahead.catcher == number)
  }

  dots = spaced(ahead.path[..shown], 17.0)
  work.knots(cream, 7.5, dots)
  work.knots(chalk_blue, 4.5, dots)
  if is_whole and ahead.catcher is none {
    end = ahead.path[shown - 1]
    for arm in [xy(10.0, 10.0), xy(10.0, -10.0)] {
      work.straight(cochineal, 5.0, end - arm, end + arm)
    }
  }
}

fn bowl(edit work: Embroidery, llama: Llama, will_catch: Bool) {
  middle = llama.rim() - xy(0.0, 52.0)
  line = bow(middle - xy(42.0, 0.0), middle + xy(0.0, 42.0), middle + xy(42.0, 0.0))
  dye = coat_of(llama.character).blanket
  if will_catch { work.felt(dye.lighter(0.25), line) }
  work.line(:back, cream, 8.0, line)
  work.line(:back, dye, 4.5, line)
}

// A slowly turning ring, which picks out a potato that's waiting for the player.
pub fn ring(edit work: Embroidery, dye: Dye, center: Vector, seconds: F64) {
  circle = oval(Vector {}, 29.0, 29.0).map(point => center + point.rotated(seconds * 0.8))
  work.running(dye, 3.4, closed(circle), pitch: 18.2)
}

// Shows where the keys are pointing.
pub fn pin(edit work: Embroidery, center: Vector) {
  for (dye, width) in [(cream, 9.0), (chalk_blue, 4.5)] {
    for arm in [xy(14.0, 0.0), xy(0.0, 14.0)] {
      work.straight(dye, width, center - arm, center + arm)
    }
  }
}
