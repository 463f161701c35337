// Pack as last time, which goes back to a save from just before the herd was untied.
part of crossing

// A hand-packed crossing in which no potato has been picked up yet.
pub fn Crossing.is_unpacked(self) -> Bool { @is_tied() and not @has_touched_a_potato }

// A packing is a save from just before the herd was untied. Returns none if it can't be one.
pub fn Crossing.packed_as(take trail: Trail, packing: SavedCrossing) -> Crossing? {
  claim if result is some(packed) {
    packed.is_tied()
      and packed.is_under_way()
      and packed.score() == 0
      and packed.herd.march.distance == 0
      and packing.cargo.potatoes.size == potato_count
      and every id, each in packing.cargo.potatoes {
        each.place is :on(_)
          and packed.cargo.manifest.places[id] == each.place
          and identical(packed.cargo.potatoes[id].position, each.position)
      }
  }

  packed = try Crossing.resume(trail, packing)
  if packed.is_tied() and not packed.needs_packing() { packed } else { none }
}

// Returns false if it's too late for that, or the packing is damaged.
pub fn Crossing.pack_as(edit self, packing: SavedCrossing) -> Bool {
  claim if not result { identical(self, old self) }

  // It never ties a herd again, or undoes a pickup, or packs a ready-packed crossing.
  claim if result { old @is_tied() and not old @has_touched_a_potato }
  claim if result { @is_tied() and @is_under_way() and @score() == 0 }
  claim if result {
    every id, each in packing.cargo.potatoes {
      each.place is :on(_)
        and @cargo.manifest.places[id] == each.place
        and identical(@cargo.potatoes[id].position, each.position)
    }
  }

  if not @is_unpacked() { return false }
  self = Crossing.packed_as(copy @trail, packing) else return false
  true
}
