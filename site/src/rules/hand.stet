// The player's hand, while it's carrying a potato.
import ./cargo { Cargo }
import ./manifest { PotatoId }
import ./surroundings { Surroundings }
import ./tumble { highest_drop }
import ./vector { Vector, xy }

const dragging_speed = 4000.0
const packing_speed = 1300.0

// A hand follows the pointer, or goes to where the pointer let go, or finds a hollow by itself.
pub type Errand = hold_at(Vector) | drop_at(Vector) | pack_on(llama: Int)

pub fn Errand.is_possible(self, around: Surroundings) -> Bool {
  match self {
    :hold_at(point) | :drop_at(point) => point.length() <= highest_drop
    :pack_on(llama) => 0 <= llama < around.llamas.size
  }
}

pub data Hand { potato: PotatoId, errand: Errand }

// Nobody is steering it any more, so it drops what it's holding. Any other errand ends by itself.
pub fn Hand.letting_go(self) -> Hand {
  :hold_at(point) = @errand else return self
  Hand { potato: @potato, errand: :drop_at(point) }
}

// Returns true once it has let go.
pub fn Hand.step(self, edit cargo: Cargo, around: Surroundings) -> Bool {
  is_there = match @errand {
    :hold_at(point) | :drop_at(point) =>
      cargo.carry(@potato, cargo.lower(@potato, point, around), dragging_speed)
    :pack_on(number) => {
      hollow = cargo.hollow(@potato, around.llamas[number], around)

      // Aiming high while it's far off makes it swoop over the stakes.
      rise = min((hollow.x - cargo.potatoes[@potato].position.x).abs() * 1.5, 200.0)
      cargo.carry(@potato, hollow - xy(0.0, rise), packing_speed) and rise < 5.0
    }
  }

  if not is_there or @errand is :hold_at(_) { return false }
  cargo.release(@potato, Vector {}, 0.0, around.rails)
}
