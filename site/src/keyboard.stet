// The keys, which can do everything that it takes to finish a trail.
import widgets/shortcuts { Command }
import ./controls
import ./game
import ./rules/vector { xy }

pub type Move =
  | aim_back
  | aim_ahead
  | aim_higher
  | aim_lower
  | lob
  | reload
  | next_pile
  | pass_back
  | pass_ahead

pub const commands: List<Command<Move>> = [
  Command { id: :aim_back, label: "Aim back", keys: "left" },
  Command { id: :aim_ahead, label: "Aim ahead", keys: "right" },
  Command { id: :aim_higher, label: "Aim higher", keys: "up" },
  Command { id: :aim_lower, label: "Aim lower", keys: "down" },
  Command { id: :lob, label: "Lob", keys: "space" },
  Command { id: :reload, label: "Reload", keys: "r" },
  Command { id: :pass_back, label: "Hand it back", keys: "a" },
  Command { id: :pass_ahead, label: "Hand it ahead", keys: "d" },
  Command { id: :next_pile, label: "Use the next pile", keys: "s" },
]

var listener = shortcuts.Listener()

// Space lobs only while the cloth has the focus, so that it can still press a button. The other
// keys work anywhere, and bring the focus to the cloth.
pub fn press(event: KeyEvent, is_on_cloth: Bool) {
  move = @listener.press(event, commands.filter(command => is_on_cloth or command.id != :lob))
    else return
  event.stop_propagation()
  Window.focus("cloth")
  match move {
    :aim_back => controls.nudge_aim(xy(-12.0, 0.0))
    :aim_ahead => controls.nudge_aim(xy(12.0, 0.0))
    :aim_higher => controls.nudge_aim(xy(0.0, -20.0))
    :aim_lower => controls.nudge_aim(xy(0.0, 20.0))
    :lob => if not event.repeat { controls.throw_by_key() }
    :reload => game.reload_all()
    :next_pile => controls.choose_next_pile()
    :pass_back => controls.hand_along(1)
    :pass_ahead => controls.hand_along(-1)
  }
}
