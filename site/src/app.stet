// One Potato Too Many: a game in which the llamas walk only while the extra potato is in the air.
import icons { Icon }
import ./captions
import ./cloth { Cloth }
import ./controls { Tool }
import ./game

view Page() {
  <main class="light">
    <header>
      <hgroup>
        <h1>"One Potato Too Many"</h1>
        <p>{game.pass.title}</p>
      </hgroup>
      <Tally/>
    </header>
    <Cloth/>
    <Workbench/>
  </main>
}

view Tally() {
  live percent = game.attempt.herd.march.distance * 100 / game.attempt.herd.march.length

  <progress aria-label="Distance covered" max="100" value={@percent}></progress>
  <p class="moves">
    <b>{game.attempt.moves().with_noun("move", "moves")}</b>
    " · par {game.pass.par}"
  </p>
}

view Workbench() {
  live remark = captions.remark_on(game.attempt)
  live has_spill = game.attempt.cargo.manifest.places.has(:spilled)

  <footer>
    <p role="status">
      <b>{@remark.news}</b>
      " "
      if controls.tool == :restack {
        "Drag any potato. Choose Lob when you're done."
      } else {
        {@remark.advice}
      }
    </p>
    <div class="tools">
      <button class.primary={@has_spill} disabled={not @has_spill} on.click={game.reload_all()}>
        <Icon name={icons.shopping_basket}/>"Reload"
      </button>
      <div class="segmented" role="group" aria-label="What dragging does">
        for tool in Tool.all {
          <button aria-pressed={controls.tool == tool} on.click={controls.use_tool(tool)}>
            {tool.label}
          </button>
        }
      </div>
    </div>
  </footer>
}
