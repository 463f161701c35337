import random
import ./crossing { Crossing }
import ./inspector { Inspector }
import ./passes { Pass }
import ./samples { level_trail, with_extra_on }

// One llama sits, and the others' potatoes are heaped in the gap before or behind it. They jam
// there and lean on both llamas, or fall through and spread under a basket.
fn heap_between_llamas(seed: Int) {
  var crossing = Crossing(Pass.all[seed % Pass.all.size].trail())
  var rng = random.new(seed), watcher = Inspector()
  herd_size = crossing.herd.llamas.size
  gap = rng.below(herd_size + 1)
  seated = (gap - rng.below(2)).clamp(0, herd_size - 1)
  expect crossing.pick_up(40, :pack_on(seated))
  watcher.watch(edit crossing, 2.0)
  for _ in 0..30 {
    giver = rng.below(herd_size)
    if giver == seated { continue }
    potato = crossing.cargo.top_of_pile(giver) else continue
    x = 135.0 - F64(gap) * 224.0 + 30.0 * rng.float() - 15.0
    _ = crossing.pick_up(potato, :drop_at(xy(x, 0.0)))
    watcher.watch(edit crossing, 1.0)
  }
}

test "a potato in one llama's basket isn't counted against the llama behind" {
  heap_between_llamas(63)
}

test "a heap of spills doesn't draw a potato out through a basket's floor" {
  heap_between_llamas(each(741, 646))
}

test "a jam between two llamas doesn't force a potato through a neck" { heap_between_llamas(92) }

test "every potato is where it's listed, whatever is heaped between the llamas" {
  set_time_limit(5m)
  heap_between_llamas(each(0..28))
}

test "a potato that's knocked straight up stays a load if it hops, and is in midair if it soars" {
  (speed, is_soaring) = each((250.0, false), (450.0, true))
  var saved = with_extra_on(0).save(), watcher = Inspector()
  saved.cargo.potatoes[40].velocity = xy(0.0, -speed)
  var crossing = Crossing.resume(level_trail(), saved) else panic("the save was refused")

  // They rise by about one and a half potatoes' lengths, and by five.
  watcher.watch(edit crossing, 0.7)
  expect crossing.cargo.manifest.places[40] == if is_soaring { :midair } else { :on(0) }
  watcher.watch(edit crossing, 2.0)
  expect (crossing.herd.march.distance > 0) == is_soaring
}
