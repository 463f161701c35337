import ./rules/samples { level_trail, throw_from, wait_seconds, with_extra_on }
import ./rules/terrain { Bridge }
import ./rules/trail { Trail }
import ./rules/vector { xy }

test "the remark names whoever has to duck, but an uneven load comes first" {
  var attempt = with_extra_on(0, trail: Trail { ..level_trail(), branches: [250] })
  expect throw_from(edit attempt, 0, xy(0.0, -340.0))
  wait_seconds(edit attempt, 4.0)
  expect remark_on(attempt).advice == "Land the potato on Agnes, who will sit, and so duck it."
  expect attempt.pick_up(attempt.cargo.top_of_pile(2) else 0, :pack_on(3))
  wait_seconds(edit attempt, 2.0)
  expect remark_on(attempt).advice == "Consuelo has room, so fill that basket first."
}

test "the remark about a steep bridge goes once its advice is taken" {
  var trail = level_trail()
  trail.terrain.bridges = [Bridge { from: -760.0, to: 100.0 }]
  expect remark_on(with_extra_on(0, trail: trail)).news
    == "The bridge is steep, and the going is slow."
  expect remark_on(with_extra_on(2, trail: trail)).news
    == "Consuelo has counted 9, and has sat down."
}

test "the remark explains why a lob from the wrong pile moves nobody" {
  var attempt = with_extra_on(0)
  expect throw_from(edit attempt, 2, xy(0.0, -340.0))
  expect remark_on(attempt).advice == "Only a potato off that pile will help."
}
