// The keys, which can do everything that a pointer can.
import widgets/shortcuts { Command }
import ./controls
import ./game
import ./rules/vector { xy }

pub type Move =
  | aim_back
  | aim_ahead
  | aim_higher
  | aim_lower
  | lob
  | reload
  | undo
  | next_pile
  | pass_back
  | pass_ahead
  | next_potato
  | other_tool
  | turn_left
  | turn_right
  | close_up
  | look_back
  | look_ahead
  | fetch

pub const commands: List<Command<Move>> = [
  Command { id: :aim_back, label: "Aim back", keys: "left" },
  Command { id: :aim_ahead, label: "Aim ahead", keys: "right" },
  Command { id: :aim_higher, label: "Aim higher", keys: "up" },
  Command { id: :aim_lower, label: "Aim lower", keys: "down" },
  Command { id: :lob, label: "Lob, lift or drop", keys: "space" },
  Command { id: :reload, label: "Reload", keys: "r" },
  Command { id: :undo, label: "Undo", keys: "u" },
  Command { id: :pass_back, label: "Hand it back", keys: "a" },
  Command { id: :pass_ahead, label: "Hand it ahead", keys: "d" },
  Command { id: :next_pile, label: "Use the next pile", keys: "s" },
  Command { id: :next_potato, label: "Use the next potato", keys: "w" },
  Command { id: :other_tool, label: "Restack, or stop", keys: "t" },
  Command { id: :turn_left, label: "Turn it left", keys: "q" },
  Command { id: :turn_right, label: "Turn it right", keys: "e" },
  Command { id: :close_up, label: "Close-up, or stop", keys: "c" },
  Command { id: :look_back, label: "Close-up: go back", keys: "z" },
  Command { id: :look_ahead, label: "Close-up: go ahead", keys: "x" },
  Command { id: :fetch, label: "Close-up: fetch a spill", keys: "f" },
]

var listener = shortcuts.Listener()

// Space lobs only while the cloth has the focus, so that it can still press a button. The other
// keys work anywhere.
fn applies(move: Move, is_on_cloth: Bool) -> Bool {
  match move {
    :lob => is_on_cloth
    :undo => game.can_undo
    else => true
  }
}

// Any key that applies brings the focus to the cloth.
pub fn press(event: KeyEvent, is_on_cloth: Bool) {
  move =
    @listener.press(event, commands.filter(command => applies(command.id, is_on_cloth))) else return
  event.stop_propagation()
  Window.focus("cloth")
  match move {
    :aim_back => controls.nudge(xy(-12.0, 0.0))
    :aim_ahead => controls.nudge(xy(12.0, 0.0))
    :aim_higher => controls.nudge(xy(0.0, -20.0))
    :aim_lower => controls.nudge(xy(0.0, 20.0))
    :lob => if not event.repeat { controls.act_by_key() }
    :reload => if event.repeat { game.hold_reload() } else { game.reload_all() }
    :undo => if not event.repeat { controls.undo() }
    :next_pile => controls.choose_next_pile()
    :pass_back => controls.hand_along(1)
    :pass_ahead => controls.hand_along(-1)
    :next_potato => controls.choose_next_potato()
    :other_tool => controls.use_tool(if controls.tool == :lob { :restack } else { :lob })
    :turn_left => controls.turn(-controls.turn_angle)
    :turn_right => controls.turn(controls.turn_angle)
    :close_up => controls.toggle_close_up()
    :look_back => controls.look_along(1)
    :look_ahead => controls.look_along(-1)
    :fetch => controls.fetch_spill()
  }
}
