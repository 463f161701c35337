// Switching to another tab or window with a potato in the hand.
import test_tabs { wait }
import ./player { Player, cloth }
import ./rules/crossing { Crossing }
import ./rules/passes { Route }
import ./rules/samples { loads, meadow, meadow_by_hand, top_potato, wait_seconds, with_extra_on }
import ./rules/vector { xy }

with test_tabs

// A test can't give another window the focus, but hiding a tab takes the focus from it too.
type Absence = other_tab | closed_while_hidden

// Returns the player once they're back.
fn after(you: Player, absence: Absence) -> Player {
  you.tab.hide()
  wait(1s)
  if absence == :other_tab {
    you.tab.show()
    return you
  }

  you.tab.close()
  Player()
}

test "page: a potato that's held over Agnes is still hers after switching away" {
  set_time_limit(10m)
  leaver = Player.with_agnes_carrying(1)
  leaver.tab.press("f")
  wait(1s)
  you = after(leaver, each(Absence.all))
  wait(3s)
  back = you.crossing(meadow_by_hand)
  expect loads(back) == [2, 0, 0, 0] and back.hand is none and you.moves() == "0 moves"
}

// A phone takes the touch from the page as it begins to switch apps, before it hides the page.
type Grip = mouse | finger | finger_taken_away | keys | close_up_tap | close_up_finger_taken_away

// A pickup costs a move here.
fn after_a_spilled_lob() -> Crossing {
  var crossing = with_extra_on(0, trail: meadow.trail())
  expect crossing.throw(40, xy(150.0, -100.0))
  wait_seconds(edit crossing, 5.0)
  expect loads(crossing) == [10, 10, 10, 10]
  crossing
}

// Lifts Basil's top potato, and holds it off the middle of Consuelo's basket, or else of his own.
fn take_hold(player: Player, start: Crossing, grip: Grip) {
  is_close = grip is :close_up_tap | :close_up_finger_taken_away
  for key in if is_close { ["c", "z"] } else { ["t"] } { player.tab.press(key) }

  wait(200ms)
  you = if is_close { player.looking_at(start, 1) } else { player }
  from = start.cargo.potatoes[top_potato(start, 1)].position
  to = start.herd.llamas[if is_close { 1 } else { 2 }].top_of_load() + xy(-20.0, -60.0)
  match grip {
    :mouse => you.hold(from, to)
    :keys => {
      you.point(from)
      you.tab.press("space")
      you.point(to)
    }
    :close_up_tap => you.touch(from)
    else => {
      you.tab.finger_down(cloth(), you.on_screen(from).x, you.on_screen(from).y)
      you.tab.finger_move(cloth(), you.on_screen(to).x, you.on_screen(to).y)
    }
  }

  wait(500ms)
}

test "page: however a potato is held, switching away lets it go there, and its pickup stays counted" {
  set_time_limit(10m)
  grip = each(Grip.all)
  start = after_a_spilled_lob()
  potato = top_potato(start, 1)
  leaver = Player().resuming(meadow, start)
  take_hold(leaver, start, grip)
  expect leaver.errand(meadow) is some(:hold_at(_))

  // This is what comes of letting go at once.
  var dropped = leaver.crossing(meadow)
  wait_seconds(edit dropped, 4.0)
  if grip is :finger_taken_away | :close_up_finger_taken_away {
    leaver.tab.cancel_touch()
    wait(300ms)
  }

  you = after(leaver, each(Absence.all))
  wait(4s)
  back = you.crossing(meadow)
  expect back.hand is none and you.moves() == "2 moves" and loads(back) == loads(dropped)
  expect back.cargo.potatoes[potato].position.distance_to(dropped.cargo.potatoes[potato].position)
    < 2.0
}
