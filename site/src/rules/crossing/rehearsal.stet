// What the close-up's trial drops need of a crossing. hollows.stet makes the drops.
part of crossing

// A potato that's further than this along the trail from a llama is out of its pile's reach.
const pile_reach = 150.0

// A copy to try a drop on, in which a falling potato has been moved across to `x`. The piles that
// are out of that llama's reach are lifted out, since they're most of the work of a step.
pub fn Crossing.rehearsal(self, llama: Int, potato: PotatoId, x: F64) -> Crossing {
  var load = @cargo
  middle = @herd.llamas[llama].feet.origin.x
  for id in 0..potato_count {
    is_far = (@cargo.potatoes[id].position.x - middle).abs() > pile_reach
    if is_far and @cargo.manifest.places[id] != :on(llama) { load.pick_up(id) }
  }

  load.put(potato, xy(x, @cargo.potatoes[potato].position.y))
  Crossing { ..self, cargo: load, steps_settled: 0 }
}
