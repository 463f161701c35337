import ./rules/passes { Pass }
import ./rules/samples { by_hand, wait_seconds }

test "the whole herd and the highest lob are in view, on any screen" {
  attempt = Crossing(Pass.all[each(0..7)].trail())
  for screen in [xy(1366.0, 640.0), xy(390.0, 600.0), xy(840.0, 280.0), xy(3400.0, 700.0)] {
    area = Camera(attempt, screen).area
    for llama in attempt.herd.llamas {
      expect area.has(llama.head() + xy(45.0, 0.0))
        and area.has(llama.feet.origin + xy(-100.0, 50.0))
      expect area.has(llama.rim() - xy(0.0, 470.0)) and area.has(llama.rim() + xy(290.0, 0.0))
    }
  }
}

test "a hand-packed crossing starts with every potato in view, and room for the highest lob" {
  pass = each(Pass.all)
  attempt = Crossing(by_hand(pass))
  for screen in [xy(1366.0, 640.0), xy(390.0, 600.0), xy(840.0, 280.0), xy(3400.0, 700.0)] {
    framing = Camera(attempt, screen)
    expect framing == Camera(Crossing(pass.trail()), screen)
    expect attempt.cargo.potatoes.all(potato => framing.pinned(potato.position) == potato.position)
  }
}

test "a close-up shows the whole pile, however much is heaped on one llama" {
  set_time_limit(2m)
  var attempt = Crossing(each(Pass.all).trail())
  for potato in reverse 30..41 {
    expect attempt.pick_up(potato, :pack_on(0))
    wait_seconds(edit attempt, 1.0)
    for screen in [xy(1000.0, 640.0), xy(320.0, 300.0), xy(448.0, 260.0), xy(3000.0, 700.0)] {
      area = Camera.close_up(attempt, 0, screen).area
      expect attempt.herd.llamas[0].rails(0)[..3]
        .all(rail => area.has(rail.from) and area.has(rail.to))
      for id in attempt.cargo.pile(0) {
        expect attempt.cargo.potatoes[id].lumps.all(
          lump => area.padded(-lump.radius).has(lump.center)
        )
      }
    }
  }
}
