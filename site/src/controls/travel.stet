// Going between trails. Each opens with the whole herd in view, and the tool that suits it.
import ../game
import ../rules/passes { Route }
import ./tools
import ./viewpoint

// The crossing is left as it stands, before putting the tool down can put its potato away.
pub fn set_out(route: Route) {
  game.go_to(route)
  get_ready()
}

pub fn start_over() {
  game.start_over()
  get_ready()
}

fn get_ready() {
  viewpoint.show_whole_herd()
  tools.choose(tools.first_tool())
  Window.focus("cloth")
}

// Choosing the trail that's being crossed goes back to it.
pub fn choose_trail(route: Route) {
  if route == game.route and not game.attempt.is_finished() {
    Window.focus("cloth")
  } else {
    set_out(route)
  }
}
