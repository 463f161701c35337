import ./packer { Shape, carefully_packed, ready_to_lob, showpiece }
import ./passes { Pass }
import ./samples { marks_of, survey_of, top_potato, wait_seconds, with_extra_on }

const places_across = [-42.0, -28.0, -14.0, 0.0, 14.0, 28.0, 42.0]

// A player dawdles, lifts the potato, holds it up until its llama has risen, and lets go.
fn stays_if_dropped(start: Crossing, llama: Int, across: F64) -> Bool {
  var crossing = copy start
  wait_seconds(edit crossing, 1.3)
  potato = top_potato(crossing, 0)
  peak = crossing.cargo.potatoes[potato].top() - 26.0 - 400.0
  point = xy(crossing.herd.llamas[llama].feet.origin.x + across, peak)
  expect crossing.pick_up(potato, :hold_at(point))
  wait_seconds(edit crossing, 1.5)
  crossing.guide_hand(:drop_at(point))
  wait_seconds(edit crossing, 8.0)
  crossing.cargo.manifest.is_all_loaded() and crossing.cargo.manifest.places[potato] == :on(llama)
}

test "a cup has more good marks than a mound, and real drops agree with 24 of the 28 marks" {
  set_time_limit(5m)
  var agreeing = 0
  for pass in [Pass.meadow, :summit] {
    var good = List<Int>()
    for shape in [Shape.cup, :mound] {
      crossing = ready_to_lob(pass, second: showpiece(pass, shape))
      marks = marks_of(crossing, 1)
      good.push(marks.count(stays => stays))
      for mark, across in places_across {
        if marks[mark] == stays_if_dropped(crossing, 1, across) { agreeing += 1 }
      }
    }

    expect good[0] > good[1]
  }

  expect agreeing >= 24
}

test "real drops agree with six of seven marks ready-packed too, even on the potato's own llama" {
  set_time_limit(2m)
  var crossing = with_extra_on(0, trail: each(Pass.meadow, Pass.salt_flats).trail())
  wait_seconds(edit crossing, 5.0)
  llama = each(0, 1)
  marks = marks_of(crossing, llama)
  agrees = List.filled_by(7, i => marks[i] == stays_if_dropped(crossing, llama, places_across[i]))
  expect agrees.count(each => each) >= 6
}

test "there's no survey until all 41 are aboard and at rest" {
  set_time_limit(2m)
  var crossing = carefully_packed(:meadow)
  potato = top_potato(crossing, 0)
  expect Survey(crossing, 1, potato) is none
  expect crossing.pick_up(40, :drop_at(xy(-448.0, -260.0)))
  while crossing.herd.llamas[2].crouch < 0.5 { _ = crossing.step() }

  expect crossing.cargo.manifest.is_all_loaded() and Survey(crossing, 1, potato) is none
}

test "a survey lasts while the load lies still, and is only for its own llama and potato" {
  set_time_limit(2m)
  var crossing = ready_to_lob(:meadow)
  (survey, potato) = (survey_of(crossing, 1), top_potato(crossing, 0))
  wait_seconds(edit crossing, 30.0)
  expect survey.describes(crossing, 1, potato)
  expect not survey.describes(crossing, 2, potato) and not survey.describes(crossing, 1, 0)

  // The pile has the same potatoes as before, but one of them lies another way.
  turned = top_potato(crossing, 1)
  expect crossing.pick_up(turned, :drop_at(xy(-224.0, -150.0)))
  expect not survey.describes(crossing, 1, potato)
  crossing.turn_hand(1.0)
  wait_seconds(edit crossing, 5.0)
  expect crossing.cargo.manifest.places == survey.start.cargo.manifest.places
  expect not survey.describes(crossing, 1, potato)
}

test "real drops agree with nine marks in ten, over every llama of every trail" {
  set_time_limit(10m)
  var agreeing = 0, total = 0
  for pass in Pass.all {
    crossing = ready_to_lob(pass)
    for llama in 0..crossing.herd.llamas.size {
      for mark, stays in marks_of(crossing, llama) {
        if stays == stays_if_dropped(crossing, llama, places_across[mark]) { agreeing += 1 }
        total += 1
      }
    }
  }

  expect agreeing * 10 >= total * 9
}
