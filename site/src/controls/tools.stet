// Whether the pointer and the keys are for lobbing or for restacking.
import ../game
import ./aiming
import ./gestures
import ./viewpoint

pub table Tool | label: Str {
  lob          | "Lob"
  restack      | "Restack"
}

pub var current = first_tool()

pub fn first_tool() -> Tool {
  if game.attempt.is_tied() { :restack } else { :lob }
}

pub fn choose(next: Tool) {
  gestures.stop_and_put_away()
  @current = next
  if next == :lob { viewpoint.show_whole_herd() }
}

// Unlike choosing Restack, this leaves a potato in the hand.
pub fn slip_into_restack() {
  @current = :restack
  aiming.forget_key_aim()
}
