// Works out what is holding each potato up.
import ./contacts { Contact }
import ./potato { Layer }

pub type Support = llama(Int) | ground

// A potato is held up by the llama or the ground that it touches, or else by whatever holds up the
// potatoes that it touches. The ground wins a tie.
pub fn find(touching: [Contact], layers: [Layer]) -> List<Support?> {
  var supports: List<Support?> = List.filled(layers.size, none)

  // The pile in a basket is that llama's, whatever else leans on it, so the piles come first.
  follow(edit supports, touching.filter(contact => is_within_a_basket(contact, layers)))
  follow(edit supports, touching)
  supports
}

fn is_within_a_basket(contact: Contact, layers: [Layer]) -> Bool {
  :in_basket(number) = layers[contact.potato] else return false
  match contact.obstacle {
    :potato(other) => layers[other] == :in_basket(number)
    :llama(touched) => touched == number
    :ground => false
  }
}

fn follow(edit supports: [Support?], touching: [Contact]) {
  for contact in touching {
    match contact.obstacle {
      :ground => supports[contact.potato] = :ground
      :llama(number) if supports[contact.potato] is none =>
        supports[contact.potato] = :llama(number)
      else => continue
    }
  }

  loop {
    if not spread(edit supports, touching) { return }
  }
}

// Passes support on between potatoes that touch, and returns false if there was none to pass on.
fn spread(edit supports: [Support?], touching: [Contact]) -> Bool {
  var has_spread = false
  for contact in touching {
    :potato(other) = contact.obstacle else continue
    if (supports[contact.potato] is none) == (supports[other] is none) { continue }
    if supports[other] is none {
      supports[other] = supports[contact.potato]
    } else {
      supports[contact.potato] = supports[other]
    }

    has_spread = true
  }

  has_spread
}
