// One press of Reload, which has the hand fetch the spills one after another.
import ./crossing { Crossing }
import ./manifest { PotatoId, potato_count }
import ./trail { Way }

// Where the latest press has got to. `fetched` is what it has picked up so far, either way.
pub type Reload =
  | fetching(fetched: List<PotatoId>)

  // It has nothing to do, though a key that's still held down may take it up again.
  | idle(fetched: List<PotatoId>)

  // Hand-packed, it has given every spill a turn. This lasts until the player's next move.
  | spent

  // Undo has stopped it, and only a new press starts another.
  | undone

pub fn Reload.unpressed() -> Reload { :idle([]) }

pub fn Reload.pressed() -> Reload { :fetching([]) }

pub fn Reload.is_fetching(self) -> Bool { self is :fetching(_) }

pub fn Reload.is_partway(self) -> Bool { self is :fetching(fetched) and not fetched.is_empty() }

// A key that's held down is one press. Ready-packed, it goes on fetching whatever else spills.
pub fn Reload.hold(edit self, way: Way) {
  if way == :ready_packed and self is :idle(fetched) { self = :fetching(fetched) }
}

pub fn Reload.note_move(edit self) {
  if self == :spent { self = :idle([]) }
}

// Until the last potato has left the hand and landed, there's no telling what's left lying.
pub fn Reload.has_given_up(self, crossing: Crossing) -> Bool {
  places = crossing.cargo.manifest.places
  self == :spent and places.has(:spilled) and not places.has(:handled)
}

// A hand-packed pile may shed whatever is put on it, so there each potato gets only one turn.
spec fn awaits_its_turn(potato: PotatoId, crossing: Crossing, fetched: [PotatoId]) -> Bool {
  crossing.cargo.manifest.places[potato] == :spilled
    and (crossing.trail.way == :ready_packed or not fetched.has(potato))
}

// Calling this in every frame reloads the spills. Returns true if it has just picked one up.
pub fn Reload.step(edit self, edit crossing: Crossing) -> Bool {
  // Whatever it picks up is a spill that awaits its turn, and goes on the list.
  claim if result {
    old self is :fetching(earlier)
      and crossing.hand is some(hand)
      and awaits_its_turn(hand.potato, old crossing, earlier)
      and self == :fetching(earlier + [hand.potato])
  }

  // It can't run up more moves than it has potatoes to show for them.
  claim if result { crossing.score() <= (old crossing).score() + 1 }
  claim if not result { identical(crossing, old crossing) }

  // It forgets nothing while it waits, and stops only when every spill has had its turn.
  claim if not result and @is_fetching() { self == old self }
  claim if old self is :fetching(earlier) {
    @is_fetching() == any id in 0..potato_count { awaits_its_turn(id, old crossing, earlier) }
  }

  // It never gives up on a ready-packed crossing.
  claim if self == :spent and old self != :spent { crossing.trail.way == :hand_packed }

  :fetching(fetched) = self else return false
  is_by_hand = crossing.trail.way == :hand_packed
  potato = next_spill(crossing, if is_by_hand { fetched } else { [] }) else {
    self = if is_by_hand and not fetched.is_empty() { :spent } else { :idle(fetched) }
    return false
  }

  // Until the last one has landed, there's no telling who has room.
  if crossing.cargo.manifest.places.any(place => place is :handled | :midair) { return false }
  if not crossing.reload(potato) { return false }
  self = :fetching(fetched + [potato])
  true
}

fn next_spill(crossing: Crossing, except: [PotatoId]) -> PotatoId? {
  for id in 0..potato_count {
    if crossing.cargo.manifest.places[id] == :spilled and not except.has(id) { return id }
  }

  none
}
