import ./contacts { Contact, Obstacle }
import ./vector { Vector }

const loose = List.filled(5, Layer.among_llamas)

fn touch(potato: Int, obstacle: Obstacle) -> Contact {
  Contact { id: 0, potato, obstacle, point: Vector {}, normal: Vector {}, gap: 0.0 }
}

test "a llama holds up a whole tower, in whatever order the contacts come" {
  supports = find(
    [touch(3, :potato(2)), touch(1, :potato(2)), touch(1, :potato(0)), touch(0, :llama(2))],
    loose,
  )
  expect supports[..4].all(each => each == :llama(2)) and supports[4] is none
}

test "two potatoes that meet in midair hold nothing up" {
  expect find([touch(1, :potato(0))], loose).all(each => each is none)
}

test "a potato on the ground has spilled, even if it leans on a llama" {
  expect find([touch(0, :llama(1)), touch(0, :ground)], loose)[0] == :ground
  expect find([touch(0, :ground), touch(0, :llama(1))], loose)[0] == :ground
}

test "a pile stays with its basket when a potato on another llama leans on it" {
  layers: List<Layer> = [:in_basket(0), :in_basket(0), :among_llamas]
  touching = [touch(2, :llama(1)), touch(2, :potato(1)), touch(1, :potato(0)), touch(0, :llama(0))]
  expect find(touching, layers) == [some(:llama(0)), some(:llama(0)), some(:llama(1))]
}
