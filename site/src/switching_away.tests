// Switching to another tab or window with a potato in the hand.
import test_tabs { wait }
import ./player { Player }
import ./rules/passes { Route }
import ./rules/samples { loads }
import ./setting_down { with_agnes_carrying }

with test_tabs

const meadow_by_hand = Route { pass: :meadow, way: :hand_packed }

// A test can't give another window the focus, but hiding a tab takes the focus from it too.
type Absence = other_tab | closed_while_hidden

// Returns the player once they're back.
fn after(you: Player, absence: Absence) -> Player {
  you.tab.hide()
  wait(1s)
  if absence == :other_tab {
    you.tab.show()
    return you
  }

  you.tab.close()
  Player()
}

test "page: a potato that's held over Agnes is still hers after switching away" {
  set_time_limit(10m)
  leaver = with_agnes_carrying(1)
  leaver.tab.press("f")
  wait(1s)
  you = after(leaver, each(Absence.all))
  wait(3s)
  back = you.crossing(meadow_by_hand)
  expect loads(back) == [2, 0, 0, 0] and back.hand is none and you.moves() == "0 moves"
}
