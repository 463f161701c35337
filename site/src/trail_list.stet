// The dialog for choosing a trail.
import icons { Icon }
import widgets/dialog
import ./art/palette
import ./captions
import ./controls
import ./game
import ./rules/crossing { Crossing }
import ./rules/logbook
import ./rules/passes { Pass }
import ./shelf

pub view TrailList(on.close) {
  <dialog.Dialog aria-label="Trails" on.close={on.close()}>
    <h2>"Seven Trails to Market"</h2>
    <ol class="trails">
      for pass in Pass.all {
        <li>
          <button
            class="plain"
            aria-label={pass.title}
            aria-describedby="under-way-{pass.name}"
            aria-current={pass == game.pass}
            autofocus={pass == game.pass}
            on.click={
              controls.choose_trail(pass)
              on.close()
            }
          >
            <Swatch pass={pass}/>
            <span>
              <b>{pass.title}</b>
              <small>{captions.blurb(pass)}</small>
              <span id="under-way-{pass.name}">
                if pass == game.pass {
                  <UnderWay crossing={game.attempt}/>
                } else {
                  <Shelved pass={pass}/>
                }
              </span>
            </span>
            if game.records.best(pass) is some(best) {
              <span class="best">
                <Rosettes moves={best} par={pass.par}/><small>"Best {best}, par {pass.par}"</small>
              </span>
            }
          </button>
        </li>
      }
    </ol>
    <footer><button on.click={on.close()}>"Close"</button></footer>
  </dialog.Dialog>
}

view Shelved(pass: Pass) {
  var found = shelf.find(pass)

  if @found is some(crossing) { <UnderWay crossing={crossing}/> }
}

view UnderWay(crossing: Crossing) {
  if crossing.is_under_way() {
    <small class="under-way">
      "Under way: {crossing.moves().with_noun("move", "moves")}, {crossing.herd.march.percent()}% across"
    </small>
  }
}

view Swatch(pass: Pass) {
  live colors = palette.of(pass)

  <svg viewBox="0 0 60 42" aria-hidden="true" class="swatch">
    <rect
      width="60"
      height="42"
      fill="rgb({@colors.cloth.red} {@colors.cloth.green} {@colors.cloth.blue})"
    />
    <circle
      cx="47"
      cy="11"
      r="5"
      fill="rgb({@colors.sun.red} {@colors.sun.green} {@colors.sun.blue})"
    />
    <path
      d="M0 34 18 9 31 26 39 18 56 34Z"
      fill="rgb({@colors.peaks.red} {@colors.peaks.green} {@colors.peaks.blue})"
    />
    <rect
      y="33"
      width="60"
      height="9"
      fill="rgb({@colors.earth.red} {@colors.earth.green} {@colors.earth.blue})"
    />
  </svg>
}

pub view Rosettes(moves: Int, par: Int) {
  live earned = logbook.rosettes(moves, par)

  <span class="rosettes" role="img" aria-label="{@earned} of 3 rosettes">
    for place in 0..3 {
      <span class.earned={place < @earned}><Icon name={icons.flower}/></span>
    }
  </span>
}
