// The end of a trail, where the whole cloth is unrolled with every lob stitched on it.
import browser
import icons { Icon }
import widgets/dialog
import ./art/picture { Picture, Scene }
import ./camera { Camera }
import ./captions
import ./controls/travel
import ./game
import ./rules/logbook
import ./rules/passes { Route }
import ./trail_list { Rosettes }

fn unroll(canvas: HTMLCanvasElement) {
  attempt = game.attempt
  whole = Camera.whole_cloth(attempt)
  canvas.width = (whole.area.width() * whole.scale).round()
  canvas.height = (whole.area.height() * whole.scale).round()
  pen = canvas.get_context("2d") else return
  var drawing = Picture(game.route, 1.0)
  drawing.draw(pen, Scene { crossing: attempt, camera: whole }, 1.0)
}

action save_sampler() {
  skip if running

  name = "{game.route.pass.title}.png"
  canvas = document.element("canvas#sampler")
  image = await canvas.blob("image/png") else return
  Files.download(File([image], name))
}

pub view Arrival(on.close) {
  live moves = game.attempt.moves()

  <dialog.Dialog class="arrival" aria-label="The end of the trail" on.close={on.close()}>
    <h2 tabindex="-1" autofocus>"{game.route.pass.title}, Crossed"</h2>
    <p class="way">{game.route.way.title}</p>
    <canvas
      id="sampler"
      role="img"
      aria-label="The whole trail, with every lob"
      on.mount={unroll(element)}
    ></canvas>
    <Rosettes moves={@moves} par={game.route.par()}/>
    <p class="score">
      "{@moves.with_noun("move", "moves")}, against a par of {game.route.par()}: "
      "{game.attempt.arcs.size.with_noun("lob", "lobs")}, and {game.attempt.pickups} by hand."
    </p>
    <p><i>{captions.verdict(game.route.pass, logbook.rosettes(@moves, game.route.par()))}</i></p>
    <footer>
      <button on.click={save_sampler()}><Icon name={icons.download}/>"Keep the sampler"</button>
      <button on.click={travel.set_out(game.route)}>"Cross again"</button>
      <Onward/>
    </footer>
  </dialog.Dialog>
}

pub view Onward() {
  live next = game.route.pass.next()

  <button
    class="primary"
    on.click={travel.set_out(Route { ..game.route, pass: @next else :meadow })}
  >
    if @next is none { "Back to the farm" } else { "Next trail" }
  </button>
}
