// How far the herd has come, and the branches that can hold it up. Distances here are whole numbers
// of hairs, which lets the prover follow them exactly.

pub const hairs_per_unit = 100

// How far a branch bends before the llama that's pushing it gives up.
pub const branch_give = 110 * hairs_per_unit

// One llama's meeting with one branch. Its head touches the branch once the herd has come `at`.
pub data Snag { llama: Int, branch: Int, at: Size }

pub fn Snag.limit(self) -> Int { @at + branch_give }

pub type March {
  pub readonly distance: Size,
  pub readonly length: Size,

  // These are the snags that haven't been ducked yet.
  pub readonly snags: List<Snag>,
}
  claim @distance <= @length
  // Nobody walks through a branch.
  claim every snag in @snags { @distance <= snag.at + branch_give }

pub fn March.new(length: Size, take snags: List<Snag>) -> March {
  March { distance: 0, length, snags }
}

// A march that has come `distance`, and has `unducked` left of the trail's `snags`. Returns none if
// no herd could have got there.
pub fn March.resume(length: Size, snags: [Snag], distance: Size, unducked: [Snag]) -> March? {
  claim if result is some(march) {
    march.distance == distance and march.length == length and march.snags == unducked
  }

  // No branch has been ducked ahead of time, and none has been made up.
  claim if result is some(march) {
    every snag in snags { snag.at <= distance or march.snags.has(snag) }
      and every snag in march.snags { snags.has(snag) }
  }

  is_possible = distance <= length
    and unducked.all(snag => snags.has(snag) and distance <= snag.limit())
    and snags.all(snag => snag.at <= distance or unducked.has(snag))
  if is_possible { March { distance, length, snags: unducked } } else { none }
}

pub fn March.has_arrived(self) -> Bool { @distance == @length }

pub fn March.percent(self) -> Int { @distance * 100 / @length }

// The snag that has stopped the herd, if one has.
pub fn March.holdup(self) -> Snag? {
  claim (result is none) == every snag in @snags { @distance < snag.at + branch_give }

  @snags.first_where(snag => snag.limit() == @distance)
}

// The snags whose llamas have their heads against a branch.
pub fn March.touching(self) -> List<Snag> { @snags.filter(snag => snag.at <= @distance) }

pub fn March.stride(edit self, hairs: Size) {
  claim old @distance <= @distance <= old @distance + hairs
  claim @snags == old @snags and @length == old @length

  // Only a branch or the end of the trail keeps a stride from gaining ground.
  claim if hairs > 0 and not old @has_arrived() and old @holdup() is none {
    @distance > old @distance
  }

  next_stop = @snags.map(snag => snag.limit()).min() else @length
  @distance = min(@distance + hairs, min(next_stop, @length))
}

// A llama has sat down, so any branch that it was pushing springs over its head.
pub fn March.duck(edit self, llama: Int) {
  claim @distance == old @distance and @length == old @length
  claim if @holdup() is some(snag) { snag.llama != llama }
  claim every snag in @snags { (old @snags).has(snag) }

  // It doesn't duck for anyone else, or ahead of time.
  claim every snag in old @snags {
    if snag.llama != llama or snag.at > @distance { @snags.has(snag) }
  }

  distance = @distance
  @snags.retain(snag => snag.llama != llama or snag.at > distance)
}
