// Works out what is holding each potato up.
import ./contacts { Contact }
import ./potato { Layer }

pub type Support = llama(Int) | ground

// A potato is held up by the llama or the ground that it touches, or else by whatever holds up the
// potatoes that it touches. The ground wins a tie. But one that's in a basket counts
// as that llama's, whatever else it leans on.
pub fn find(touching: [Contact], layers: [Layer]) -> List<Support?> {
  var supports: List<Support?> = List.filled(layers.size, none)
  for contact in touching {
    match contact.obstacle {
      :ground => supports[contact.potato] = :ground
      :llama(number) if supports[contact.potato] is none =>
        supports[contact.potato] = bearer(layers[contact.potato], :llama(number))
      else => continue
    }
  }

  loop {
    if not spread(edit supports, touching, layers) { return supports }
  }
}

fn bearer(layer: Layer, touched: Support) -> Support {
  if layer is :in_basket(number) { :llama(number) } else { touched }
}

// Passes support on between potatoes that touch, and returns false if there was none to pass on.
fn spread(edit supports: [Support?], touching: [Contact], layers: [Layer]) -> Bool {
  var has_spread = false
  for contact in touching {
    :potato(other) = contact.obstacle else continue
    (loose, touched) = match (supports[contact.potato], supports[other]) {
      (none, some(found)) => (contact.potato, found)
      (some(found), none) => (other, found)
      else => continue
    }

    supports[loose] = bearer(layers[loose], touched)
    has_spread = true
  }

  has_spread
}
