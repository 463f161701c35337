// The keys, which can do everything that a pointer can.
import widgets/shortcuts { Command }
import ../game
import ../rules/vector { Vector, xy }
import ./aiming
import ./grip
import ./tools
import ./viewpoint

pub type Move =
  | aim_back
  | aim_ahead
  | aim_higher
  | aim_lower
  | lob
  | reload
  | undo
  | next_pile
  | pass_back
  | pass_ahead
  | next_potato
  | other_tool
  | turn_left
  | turn_right
  | close_up
  | look_back
  | look_ahead
  | fetch

pub const commands: List<Command<Move>> = [
  Command { id: :aim_back, label: "Aim back", keys: "left" },
  Command { id: :aim_ahead, label: "Aim ahead", keys: "right" },
  Command { id: :aim_higher, label: "Aim higher", keys: "up" },
  Command { id: :aim_lower, label: "Aim lower", keys: "down" },
  Command { id: :lob, label: "Lob, lift or drop", keys: "space" },
  Command { id: :reload, label: "Reload", keys: "r" },
  Command { id: :undo, label: "Undo", keys: "u" },
  Command { id: :pass_back, label: "Hand it back", keys: "a" },
  Command { id: :pass_ahead, label: "Hand it ahead", keys: "d" },
  Command { id: :next_pile, label: "Use the next pile", keys: "s" },
  Command { id: :next_potato, label: "Use the next potato", keys: "w" },
  Command { id: :other_tool, label: "Restack, or stop", keys: "t" },
  Command { id: :turn_left, label: "Turn it left", keys: "q" },
  Command { id: :turn_right, label: "Turn it right", keys: "e" },
  Command { id: :close_up, label: "Close-up, or stop", keys: "c" },
  Command { id: :look_back, label: "Close-up: go back", keys: "z" },
  Command { id: :look_ahead, label: "Close-up: go ahead", keys: "x" },
  Command { id: :fetch, label: "Close-up: fetch a spill", keys: "f" },
]

var listener = shortcuts.Listener()

// Space lobs only while the cloth has the focus, so that it can still press a button. The other
// keys work anywhere.
fn applies(move: Move, is_on_cloth: Bool) -> Bool {
  match move {
    :lob => is_on_cloth
    :undo => game.can_undo
    else => true
  }
}

// Any key that applies brings the focus to the cloth.
pub fn press(event: KeyEvent, is_on_cloth: Bool) {
  move =
    @listener.press(event, commands.filter(command => applies(command.id, is_on_cloth))) else return
  event.stop_propagation()
  Window.focus("cloth")
  match move {
    :aim_back => nudge(xy(-12.0, 0.0))
    :aim_ahead => nudge(xy(12.0, 0.0))
    :aim_higher => nudge(xy(0.0, -20.0))
    :aim_lower => nudge(xy(0.0, 20.0))
    :lob => if not event.repeat { lob_lift_or_drop() }
    :reload => if event.repeat { game.hold_reload() } else { game.press_reload() }
    :undo => if not event.repeat { viewpoint.undo() }
    :next_pile => aiming.choose_next_pile()
    :pass_back => aiming.hand_along(1)
    :pass_ahead => aiming.hand_along(-1)
    :next_potato => aiming.choose_next_potato()
    :other_tool => tools.choose(if tools.current == :lob { :restack } else { :lob })
    :turn_left => grip.turn(-grip.turn_angle)
    :turn_right => grip.turn(grip.turn_angle)
    :close_up => viewpoint.toggle_close_up()
    :look_back => viewpoint.look_along(1)
    :look_ahead => viewpoint.look_along(-1)
    :fetch => viewpoint.fetch_spill()
  }
}

fn nudge(by: Vector) {
  match tools.current {
    :lob => aiming.nudge(by)
    :restack => grip.nudge(by)
  }
}

fn lob_lift_or_drop() {
  match tools.current {
    :lob => aiming.throw_by_key()
    :restack => grip.lift_or_drop_by_key()
  }
}
