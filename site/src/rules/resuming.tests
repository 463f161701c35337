// Leaving a crossing, and coming back to it.
import json
import random
import ./blunders { any_blunder, commit }
import ./cargo { SavedCargo, SavedPotato }
import ./crossing { Arc, Crossing, SavedCrossing }
import ./drover
import ./hand { Hand }
import ./lob { Lob }
import ./manifest { Place }
import ./packer { ready_to_lob }
import ./passes { Pass }
import ./reload { Reload }
import ./samples { level_trail, throw_from, wait_seconds, with_extra_on }
import ./trail { Trail }
import ./vector { xy }

fn after_leaving(crossing: Crossing) -> Crossing {
  saved = json.decode<SavedCrossing>(json.encode(crossing.save()))
  Crossing.resume(crossing.trail, saved) else panic("an honest save was refused")
}

test "a crossing is under way from the first pickup or lob, until it's finished" {
  var crossing = Crossing(Trail { ..level_trail(), length: 100 })
  wait_seconds(edit crossing, 1.0)
  expect not crossing.throw(0, xy(0.0, -300.0)) and not crossing.is_under_way()
  if each(true, false) {
    expect crossing.reload(40)
  } else {
    _ = throw_from(edit crossing, 0, xy(0.0, -300.0))
  }

  expect crossing.is_under_way() and after_leaving(crossing).is_under_way()
  drover.play(edit crossing, 300.0)
  expect crossing.is_finished() and not crossing.is_under_way()
}

fn reload_one(edit crossing: Crossing) {
  var press = Reload.pressed()
  _ = press.step(edit crossing)
}

test "a player who keeps leaving has exactly the game of one who stays" {
  set_time_limit(5m)
  pass = each(Pass.all)
  var stayer = with_extra_on(0, trail: pass.trail()), rng = random.new(Int(pass))
  var leaver = copy stayer
  for _ in 0..40 {
    blunder = any_blunder(edit rng)
    is_tidying = stayer.cargo.manifest.places.has(:spilled)
    if is_tidying { reload_one(edit stayer) } else { commit(edit stayer, blunder) }
    if is_tidying { reload_one(edit leaver) } else { commit(edit leaver, blunder) }
    for _ in 0..4 {
      leaver = after_leaving(leaver)
      for _ in 0..=rng.below(80) { expect leaver.step() == stayer.step() }

      expect leaver == stayer
    }
  }
}

test "hand-packed too, a player who keeps leaving has exactly the game of one who stays" {
  set_time_limit(5m)
  var stayer = ready_to_lob(:gorge), rng = random.new(each(0..3))
  var leaver = copy stayer
  for _ in 0..30 {
    blunder = any_blunder(edit rng)
    leaver = after_leaving(leaver)
    commit(edit stayer, blunder)
    commit(edit leaver, blunder)
    for _ in 0..=rng.below(200) { expect leaver.step() == stayer.step() }

    expect leaver == stayer
  }
}

test "a lob lands where it would have, whichever step of it you leave at" {
  set_time_limit(2m)
  var stayer = with_extra_on(0, trail: Pass.windy_gap.trail())
  expect throw_from(edit stayer, 0, xy(108.0, -400.0))
  var leaver = copy stayer
  for _ in 0..480 {
    leaver = after_leaving(leaver)
    expect leaver.step() == stayer.step()
  }

  expect leaver == stayer and leaver.moves() == 1 and leaver.herd.leader_x() > 150.0
}

test "a potato that was being held is let go, from however far off, and stays counted" {
  set_time_limit(2m)
  (point, landing) = each(
    (xy(300.0, -400.0), Place.spilled),
    (xy(-224.0, -400.0), Place.on(1)),
    (xy(-9000.0, -9000.0), Place.spilled),
    (xy(9000.0, 9000.0), Place.spilled),
  )
  var crossing = Crossing(Trail { ..Pass.summit.trail(), length: 200 })
  expect throw_from(edit crossing, 0, xy(0.0, -50.0))
  wait_seconds(edit crossing, 2.0)
  expect crossing.pick_up(40, :hold_at(point))
  wait_seconds(edit crossing, each(0.0, 3.0))
  for _ in 0..100 {
    crossing = after_leaving(crossing)
    wait_seconds(edit crossing, 0.1)
  }

  expect crossing.hand is none and crossing.cargo.manifest.places[40] == landing
  expect crossing.moves() == 2 and crossing.herd.leader_x() == 0.0
  drover.play(edit crossing, 300.0)
  expect crossing.is_finished()
}

fn with_first_potato(saved: SavedCrossing, potato: SavedPotato) -> SavedCrossing {
  var changed = saved
  changed.cargo.potatoes[0] = potato
  changed
}

test "a save that breaks the rules isn't resumed" {
  var crossing = with_extra_on(0)
  expect throw_from(edit crossing, 0, xy(0.0, -300.0))
  expect crossing.pick_up(1, :pack_on(2))
  saved = crossing.save()
  (potatoes, first) = (saved.cargo.potatoes, saved.cargo.potatoes[0])
  flick = saved.flick else panic("the lob has only just begun")
  expect Crossing.resume(level_trail(), saved) is not none
  for damaged in [
    SavedCrossing { ..saved, cargo: SavedCargo { ..saved.cargo, potatoes: potatoes[..40] } },
    SavedCrossing { ..saved, cargo: SavedCargo { ..saved.cargo, potatoes: potatoes + [first] } },
    with_first_potato(saved, SavedPotato { ..first, place: :on(4) }),
    with_first_potato(saved, SavedPotato { ..first, place: :on(-1) }),
    with_first_potato(saved, SavedPotato { ..first, position: xy(0.0, 60.0) }),
    with_first_potato(saved, SavedPotato { ..first, position: xy(4000.0, -20.0) }),
    with_first_potato(saved, SavedPotato { ..first, position: xy(0.0, -1e9) }),
    with_first_potato(saved, SavedPotato { ..first, velocity: xy(1e9, 0.0) }),
    with_first_potato(saved, SavedPotato { ..first, angle: F64.infinity() }),
    with_first_potato(saved, SavedPotato { ..first, spin: F64.nan() }),
    SavedCrossing { ..saved, hand: Hand { potato: 0, errand: :pack_on(2) } },
    SavedCrossing { ..saved, hand: Hand { potato: 1, errand: :pack_on(4) } },
    SavedCrossing { ..saved, hand: Hand { potato: 1, errand: :drop_at(xy(F64.nan(), 0.0)) } },
    SavedCrossing { ..saved, flick: Lob { ..flick, potato: 0 } },
    SavedCrossing { ..saved, flick: Lob { ..flick, from: xy(0.0, 60.0) } },
    SavedCrossing { ..saved, flick: Lob { ..flick, velocity: xy(0.0, -1e9) } },
    SavedCrossing { ..saved, arcs: [] },
    SavedCrossing { ..saved, steps: 1 << 56 },
    SavedCrossing { ..saved, pickups: 1 << 56 },
    with_first_potato(saved, SavedPotato { ..first, steps_adrift: 1 << 56 }),
    SavedCrossing { ..saved, arcs: [Arc { potato: flick.potato, points: [xy(1e18, 0.0)] }] },
    SavedCrossing { ..saved, next_lob_step: saved.next_lob_step + 1 },
  ] {
    expect Crossing.resume(level_trail(), damaged) is none
  }
}

// Each edit puts another number in place of one in the save's text. Most of the text is the
// solver's, so the first few numbers and the last few are chosen as often as the rest.
data Edit { part: Part, which: u16, number: Int, is_tenths: Bool }
type Part = start | anywhere | end
type Edits = List<Edit> where 1 <= it.size <= 3

fn edited(text: Str, change: Edit) -> Text {
  var pieces: List<Text> = text.split(':').list().map(piece => "{piece}")
  numbers = List.filled_by(pieces.size, i => i).filter(i => pieces[i][0] is '-' | '0'..='9')
  at = numbers[
    match change.part {
      :start => Int(change.which) % 40
      :anywhere => Int(change.which) % numbers.size
      :end => numbers.size - 1 - Int(change.which) % 16
    }
  ]

  rest = pieces[at][pieces[at].bytes.skip(0, ascii_set("0123456789.e+-"))..]
  pieces[at] = "{change.number}{if change.is_tenths { "e-1" } else { "" }}{rest}"
  pieces.join(":")
}

test "whatever is done to a save, it's either dropped or can be finished" (edits: Edits) {
  set_time_limit(5m)
  trail = Trail { ..Pass.summit.trail(), length: 150 }
  var left = with_extra_on(0, trail: trail)
  expect throw_from(edit left, 0, xy(0.0, -300.0))
  expect left.pick_up(1, :hold_at(xy(-224.0, -400.0)))
  var text = json.encode(left.save())
  for change in edits { text = edited(text, change) }

  var crossing =
    Crossing.resume(trail, json.try_decode<SavedCrossing>(text) else return) else return

  // A potato that has been moved may have a long way to fall, or may start inside something.
  wait_seconds(edit crossing, 5.0)
  while not crossing.cargo.is_at_rest() { wait_seconds(edit crossing, 1.0) }

  crossing = after_leaving(crossing)
  drover.play(edit crossing, 300.0)
  expect crossing.is_finished()
}
