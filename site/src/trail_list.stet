// The dialog for choosing a trail, and a way to pack for it.
import icons { Icon }
import widgets/dialog
import ./art/palette
import ./captions
import ./controls/travel
import ./game
import ./rules/crossing { Crossing }
import ./rules/logbook
import ./rules/passes { Pass, Route }
import ./rules/trail { Way }
import ./shelf

pub view TrailList(on.close) {
  <dialog.Dialog class="trail-list" aria-label="Trails" on.close={on.close()}>
    <h2>"Seven Trails to Market"</h2>
    <ol class="trails">
      for pass in Pass.all {
        <li>
          <Swatch pass={pass}/>
          <span><b>{pass.title}</b><small>{captions.blurb(pass)}</small></span>
          for way in Way.all {
            <Choice route={Route { pass, way }} on.choose={on.close()}/>
          }
        </li>
      }
    </ol>
    <footer><button on.click={on.close()}>"Close"</button></footer>
  </dialog.Dialog>
}

view Choice(route: Route, on.choose) {
  <button
    class="plain"
    aria-label="{route.pass.title}, {route.way.title}"
    aria-describedby="standing-{route.pass.name}-{route.way.name}"
    aria-current={route == game.route}
    autofocus={route == game.route}
    on.click={
      travel.choose_trail(route)
      on.choose()
    }
  >
    {route.way.title}
    <span id="standing-{route.pass.name}-{route.way.name}">
      if game.records.best(route) is some(best) {
        <span class="best">
          <Rosettes moves={best} par={route.par()}/><small>"Best {best}, par {route.par()}"</small>
        </span>
      } else {
        <small>"Par {route.par()}"</small>
      }
      if route == game.route {
        <UnderWay crossing={game.attempt}/>
      } else {
        <Shelved route={route}/>
      }
    </span>
  </button>
}

view Shelved(route: Route) {
  var found = shelf.find(route)

  if @found is some(crossing) { <UnderWay crossing={crossing}/> }
}

view UnderWay(crossing: Crossing) {
  if crossing.is_under_way() {
    <small class="under-way">
      "Under way: {crossing.moves().with_noun("move", "moves")}, {crossing.herd.march.percent()}% across"
    </small>
  }
}

view Swatch(pass: Pass) {
  live colors = palette.of(pass)

  <svg viewBox="0 0 60 42" aria-hidden="true" class="swatch">
    <rect
      width="60"
      height="42"
      fill="rgb({@colors.cloth.red} {@colors.cloth.green} {@colors.cloth.blue})"
    />
    <circle
      cx="47"
      cy="11"
      r="5"
      fill="rgb({@colors.sun.red} {@colors.sun.green} {@colors.sun.blue})"
    />
    <path
      d="M0 34 18 9 31 26 39 18 56 34Z"
      fill="rgb({@colors.peaks.red} {@colors.peaks.green} {@colors.peaks.blue})"
    />
    <rect
      y="33"
      width="60"
      height="9"
      fill="rgb({@colors.earth.red} {@colors.earth.green} {@colors.earth.blue})"
    />
  </svg>
}

pub view Rosettes(moves: Int, par: Int) {
  live earned = logbook.rosettes(moves, par)

  <span class="rosettes" role="img" aria-label="{@earned} of 3 rosettes">
    for place in 0..3 {
      <span class.earned={place < @earned}><Icon name={icons.flower}/></span>
    }
  </span>
}
