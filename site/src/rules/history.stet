// What there is to undo in one crossing.
import ./crossing { Crossing }

// That's enough to go back through a whole packing, and it keeps a long one from filling memory.
const most_kept = 100

// The crossing as it was just before each pickup, with the latest last.
pub type History { before_pickups: List<Crossing> }

pub fn History.new() -> History { History { before_pickups: [] } }

// Every pickup is noted, even one that can't be undone, so that Undo never skips over it.
pub fn History.note_pickup(edit self, take before: Crossing) {
  spec noted = old @before_pickups + [old before]
  claim @before_pickups.size >= min(noted.size, 10)
  claim identical(@before_pickups[..], noted[noted.size - @before_pickups.size..])

  if @before_pickups.size == most_kept { _ = @before_pickups.remove(0) }
  @before_pickups.push(before)
}

pub fn History.can_undo(self, crossing: Crossing) -> Bool {
  @before_pickups.last() is some(earlier) and crossing.can_go_back_to(earlier)
}

// Returns false if there's no pickup that can be undone.
pub fn History.undo(edit self, edit crossing: Crossing) -> Bool {
  claim result == (old self).can_undo(old crossing)
  claim if not result {
    identical(self, old self) and identical(crossing, old crossing)
  }

  // It goes back by exactly one pickup, and keeps nothing to redo.
  claim if result {
    (old @before_pickups).last() is some(earlier)
      and identical(crossing.cargo, earlier.cargo)
      and identical(crossing.herd, earlier.herd)
      and identical(@before_pickups[..], (old @before_pickups)[..old @before_pickups.size - 1])
  }

  if not @can_undo(crossing) { return false }
  crossing.go_back_to(@before_pickups.pop() else panic("there's a pickup to undo"))
  true
}
