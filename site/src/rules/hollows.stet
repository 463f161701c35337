// Finds a pile's hollows, by really dropping a potato on a copy of the crossing.
import ./crossing { Crossing }
import ./lob { highest_peak }
import ./manifest { PotatoId, potato_count }
import ./vector { Vector, xy }

pub const mark_count = 7

// The marks span the middle two thirds of the rim.
const mark_spacing = 14.0

// A potato that has shifted or turned by more than this has made a different pile.
const most_shift = 1.5
const most_turn = 0.08

// A drop is over once nothing has moved faster than this for a third of a second.
const stirring_speed = 10.0
const steps_to_settle = 40
const longest_drop = 1200

// Where a mark is along the trail. They're numbered from the llama's tail to its head.
pub fn mark_x(crossing: Crossing, llama: Int, mark: Int) -> F64 {
  crossing.herd.llamas[llama].top_of_load().x + F64(mark - mark_count / 2) * mark_spacing
}

// Whether the potato would stay on that llama with nothing spilled, at each mark.
pub data Hollows { llama: Int, stays: List<Bool> }

data Drop { crossing: Crossing, steps: Int = 0, steps_settled: Int = 0 }

// The drops take too long for one frame, so a survey is made a step at a time.
pub type Survey {
  start: Crossing,
  llama: Int,
  potato: PotatoId,
  drop: Drop? = none,
  findings: List<Bool> = [],
}

// Returns none unless all 41 are aboard and at rest, and that potato could be lobbed.
pub fn Survey.new(crossing: Crossing, llama: Int, potato: PotatoId) -> Survey? {
  if not is_settled(crossing) or crossing.plan(potato, Vector {}) is none { return none }
  Survey { start: crossing, llama, potato }
}

fn is_settled(crossing: Crossing) -> Bool {
  crossing.cargo.manifest.is_all_loaded()
    and crossing.cargo.is_at_rest()
    and not crossing.is_finished()
}

// Whether it's a survey of this llama for this potato, and the load is still as it was.
pub fn Survey.describes(self, crossing: Crossing, llama: Int, potato: PotatoId) -> Bool {
  // No mark is left up once a potato has been picked up, lobbed, spilled or moved to another llama.
  claim if result {
    every id in 0..potato_count {
      crossing.cargo.manifest.places[id] is :on(_)
        and crossing.cargo.manifest.places[id] == @start.cargo.manifest.places[id]
    }
  }

  @llama == llama
    and @potato == potato
    and is_settled(crossing)
    and crossing.cargo.manifest.places == @start.cargo.manifest.places
    and every id in 0..potato_count {
      (then, now) = (@start.cargo.potatoes[id], crossing.cargo.potatoes[id])
      then.position.distance_to(now.position) <= most_shift
        and (then.angle - now.angle).abs() <= most_turn
    }
}

// It's none until every mark has been tried.
pub fn Survey.hollows(self) -> Hollows? {
  if @findings.size == mark_count { Hollows { llama: @llama, stays: @findings } } else { none }
}

// Does no more work than one step of the game.
pub fn Survey.step(edit self) {
  if @findings.size == mark_count { return }
  if edit @drop is some(drop) {
    stays = drop.step(@potato, @llama) else return
    @findings.push(stays)
    @drop = none
  } else {
    @drop = begin_drop(@start, @potato, mark_x(@start, @llama, @findings.size))
  }
}

fn begin_drop(start: Crossing, potato: PotatoId, x: F64) -> Drop {
  lob = start.plan(potato, Vector {}) else panic("a survey is of a potato that can be lobbed")
  var crossing = start
  crossing.pick_up(potato, :drop_at(xy(x, lob.from.y - highest_peak)))
  Drop { crossing }
}

// Returns whether the potato has stayed, once that's clear.
fn Drop.step(edit self, potato: PotatoId, llama: Int) -> Bool? {
  _ = @crossing.step()
  cargo = @crossing.cargo
  if cargo.manifest.places.has(:spilled) { return false }
  is_still = cargo.manifest.is_all_loaded()
    and cargo.potatoes.all(each => each.velocity.length() < stirring_speed)
  @steps += 1
  @steps_settled = if is_still { @steps_settled + 1 } else { 0 }
  if @steps_settled < steps_to_settle and @steps < longest_drop { return none }
  cargo.manifest.places[potato] == :on(llama)
}
