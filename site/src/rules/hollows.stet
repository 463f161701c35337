// Finds a pile's hollows, by really dropping a potato on a copy of the crossing. Each place that's
// tried is a mark.
import ./crossing { Crossing }
import ./lob { highest_peak }
import ./manifest { PotatoId, potato_count }
import ./vector { Vector, xy }

pub const mark_count = 7

// The marks span the middle two thirds of the rim.
const mark_spacing = 14.0

// A potato that has shifted or turned by more than this has made a different pile.
const most_shift = 1.5
const most_turn = 0.08

// A landing is over once nothing has moved faster than this for a third of a second.
const stirring_speed = 10.0
const steps_to_settle = 40
const longest_landing = 1200

// Where a mark is along the trail. They're numbered from the llama's tail to its head.
pub fn mark_x(crossing: Crossing, llama: Int, mark: Int) -> F64 {
  crossing.herd.llamas[llama].top_of_load().x + F64(mark - mark_count / 2) * mark_spacing
}

// Whether the potato would stay on that llama with nothing spilled, at each mark.
pub data Hollows { llama: Int, stays: List<Bool> }

data Landing { crossing: Crossing, steps: Int = 0, steps_settled: Int = 0 }

// The drops take too long for one frame, so a survey is made a step at a time.
pub type Survey {
  start: Crossing,
  llama: Int,
  potato: PotatoId,

  // The seven drops share one fall, and each has a landing of its own.
  falling: Crossing,
  landing: Landing? = none,
  findings: List<Bool> = [],
}

// Returns none unless all 41 are aboard and at rest, and that potato could be lobbed.
pub fn Survey.new(crossing: Crossing, llama: Int, potato: PotatoId) -> Survey? {
  if not is_settled(crossing) { return none }
  peak = (try crossing.plan(potato, Vector {})).from.y - highest_peak
  var falling = crossing
  _ = falling.pick_up(potato, :drop_at(xy(crossing.herd.llamas[llama].top_of_load().x, peak)))
  Survey { start: crossing, llama, potato, falling }
}

fn is_settled(crossing: Crossing) -> Bool {
  crossing.cargo.manifest.is_all_loaded()
    and crossing.cargo.is_at_rest()
    and not crossing.is_finished()
}

// Whether it's a survey of this llama for this potato, and the load is still as it was.
pub fn Survey.describes(self, crossing: Crossing, llama: Int, potato: PotatoId) -> Bool {
  // No mark is left up once a potato has been picked up, lobbed, spilled or moved to another llama.
  claim if result {
    every id in 0..potato_count {
      crossing.cargo.manifest.places[id] is :on(_)
        and crossing.cargo.manifest.places[id] == @start.cargo.manifest.places[id]
    }
  }

  @llama == llama
    and @potato == potato
    and is_settled(crossing)
    and crossing.cargo.manifest.places == @start.cargo.manifest.places
    and every id in 0..potato_count {
      (then, now) = (@start.cargo.potatoes[id], crossing.cargo.potatoes[id])
      then.position.distance_to(now.position) <= most_shift
        and (then.angle - now.angle).abs() <= most_turn
    }
}

// It's none until every mark has been tried.
pub fn Survey.hollows(self) -> Hollows? {
  if @findings.size == mark_count { Hollows { llama: @llama, stays: @findings } } else { none }
}

// Does no more work than one step of the game.
pub fn Survey.step(edit self) {
  if @findings.size == mark_count { return }
  if @falling.cargo.manifest.places.has(:spilled) {
    @findings.push(false)
  } else if not is_about_to_land(@falling, @llama, @potato) {
    _ = @falling.step()
  } else if edit @landing is some(landing) {
    stays = landing.step(@potato, @llama) else return
    @findings.push(stays)
    @landing = none
  } else {
    x = mark_x(@start, @llama, @findings.size)
    @landing = Landing { crossing: @falling.rehearsal(@llama, @potato, x) }
  }
}

// The potato has been let go, and is just above the llama's pile and its head.
fn is_about_to_land(crossing: Crossing, number: Int, potato: PotatoId) -> Bool {
  llama = crossing.herd.llamas[number]
  top = min(llama.basket().origin.y - crossing.cargo.height_of_pile(number, llama), llama.head().y)
  is_low = crossing.cargo.potatoes[potato].position.y > min(top, llama.rim().y) - 70.0
  crossing.hand is none and (is_low or crossing.cargo.manifest.places[potato] != :handled)
}

// Returns whether the potato has stayed, once that's clear.
fn Landing.step(edit self, potato: PotatoId, llama: Int) -> Bool? {
  _ = @crossing.step()
  cargo = @crossing.cargo
  if cargo.manifest.places.has(:spilled) { return false }
  is_still =
    cargo.potatoes.all(each => each.layer == :in_fingers or each.velocity.length() < stirring_speed)
  @steps += 1
  @steps_settled = if is_still { @steps_settled + 1 } else { 0 }
  if @steps_settled < steps_to_settle and @steps < longest_landing { return none }
  cargo.manifest.places[potato] == :on(llama)
}
