// Saving a crossing, and going on from a save that keeps the rules.
part of crossing

// A crossing that's under way. Whatever follows from its trail is left out.
pub data SavedCrossing {
  herd: SavedHerd,
  cargo: SavedCargo,
  hand: Hand?,
  flick: Lob?,
  arcs: List<Arc>,
  pickups: Size,
  steps: Size,
  next_lob_step: Size,
}

pub SavedCrossing is Json { is_saved = true }

pub fn Crossing.save(self) -> SavedCrossing {
  SavedCrossing {
    herd: @herd.save(),
    cargo: @cargo.save(),
    hand: @hand,
    flick: @flick,
    arcs: @arcs,
    pickups: @pickups,
    steps: @steps,
    next_lob_step: @next_lob_step,
  }
}

// Goes on from the moment of the save, except that a potato that was being held is let go. Returns
// none if the save breaks the rules.
pub fn Crossing.resume(take trail: Trail, saved: SavedCrossing) -> Crossing? {
  // No save can change the trail's rules, or leave a potato hanging in the sky.
  claim if result is some(resumed) {
    resumed.is_under_way()
      and resumed.herd.is_on_the_way_along(old trail)
      and resumed.cargo.manifest.limits == (old trail).bearers.map(bearer => bearer.limit)
      and resumed.hand?.errand is not some(:hold_at(_))
  }

  is_tied = is_tied_after(saved.arcs, trail)
  if is_tied and (saved.herd.distance > 0 or saved.pickups > 0) { return none }
  train = try Herd.resume(trail, saved.herd)
  rails = train.rails()
  around = Surroundings(trail, train, rails)
  in_fingers = [saved.hand?.potato, saved.flick?.potato].filter_map(potato => potato)
  limits = trail.bearers.map(bearer => bearer.limit)
  load = try Cargo.resume(limits, saved.cargo, in_fingers, around)
  if not saved.has_possible_moves(load.manifest.places, around) { return none }
  Crossing {
    trail,
    herd: train,
    cargo: load,
    hand: saved.hand.map(hand => hand.letting_go()),
    arcs: saved.arcs,
    pickups: saved.pickups,
    has_touched_a_potato: true,
    flick: saved.flick,
    rails,
    steps: saved.steps,
    next_lob_step: saved.next_lob_step,
  }
}

// Leaving and coming back takes back no move, gains no ground, ducks no branch, reloads no spill
// and moves no potato. Nor does the wind blow on meanwhile.
pub proof fn comes_back_as_it_was(left: Crossing) {
  claim if Crossing.resume(left.trail, left.save()) is some(back) {
    back.score() == left.score()
      and back.herd.march.distance == left.herd.march.distance
      and back.herd.march.snags == left.herd.march.snags
      and back.is_tied() == left.is_tied()
      and back.steps == left.steps
      and identical(back.arcs, left.arcs)
      and back.hand?.potato == left.hand?.potato
      and every id in 0..potato_count {
        back.cargo.manifest.places[id] == left.cargo.manifest.places[id]
          and identical(back.cargo.potatoes[id].position, left.cargo.potatoes[id].position)
      }
  }
}

fn SavedCrossing.has_possible_moves(self, places: [Place], around: Surroundings) -> Bool {
  if @hand is some(hand) {
    if places[hand.potato] != :handled or not hand.errand.is_possible(around) { return false }
  }

  if @flick is some(flick) {
    is_possible = places[flick.potato] == :midair
      and @arcs.last()?.potato == flick.potato
      and around.has_room_at(flick.from)
      and flick.velocity.length() <= fastest_fall
    if not is_possible { return false }
  }

  max(@steps, @pickups) <= most_steps
    and @next_lob_step <= @steps + steps_between_lobs
    and @arcs.all(arc => arc.points.all(point => around.has_room_at(point, is_in_fingers: true)))
}
