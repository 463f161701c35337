// One Potato Too Many: a game in which the llamas walk only while the extra potato is in the air.
import browser
import icons { Icon }
import widgets/dialog
import widgets/tooltips
import ./arrival { Arrival, Onward }
import ./captions
import ./close_up { CloseUp }
import ./cloth { Cloth }
import ./controls/grip
import ./controls/keyboard
import ./controls/second_click
import ./controls/tools { Tool }
import ./controls/travel
import ./controls/viewpoint
import ./game
import ./help { Help }
import ./rules/crossing { Crossing }
import ./rules/forecast
import ./rules/hollows { Survey }
import ./rules/march { March }
import ./shelf
import ./sound
import ./trail_list { TrailList }

// Nothing moves the herd by going around the claims on a step of the game. A forecast moves a copy.
claim never uses March.stride except [Crossing.step, forecast.of]
claim never uses March.duck except [Crossing.step, forecast.of]
claim never uses March.resume except [Crossing.resume]

// A crossing is wiped only by finishing it or starting over, which asks first if it's under way.
claim never uses shelf.wipe except [game.start_over, game.log_crossing]

claim before game.start_over() {
  dialog.confirm returned true or Crossing.is_under_way returned false
}

// No move goes around the functions that save it. A survey's drops are made on a copy.
claim never uses Crossing.throw except [game.throw]
claim never uses Crossing.pick_up except [game.pick_up, game.reload_next, Survey.new]
claim never uses Crossing.rehearsal except [Survey.step]
claim never uses Crossing.pack_as except [game.pack_as]
claim never uses Crossing.go_back_to except [game.undo]

// No control turns a potato without the pointer's release knowing of it.
claim never uses Crossing.turn_hand except [grip.turn]

var is_choosing_trail = false
var shows_help = false

action ask_to_start_over() {
  skip if running

  is_wanted = not game.attempt.is_under_way()
    or await dialog.confirm(
      "Start this trail over?",
      detail: "This crossing will be unpicked. Your records and other crossings stay as they are.",
      accept: "Yes, start over",
      decline: "Keep going",
      is_destructive: true,
    )

  if is_wanted { travel.start_over() }
}

// The herd may arrive while the question is open, and a yes could then wipe the next trail.
task withdraw_question {
  run while game.attempt.is_finished()

  ask_to_start_over.stop()
}

view Page() {
  <main
    class="light"
    on.keydown={keyboard.press(event, false)}
    on.mount={second_click.shield_buttons(element)}
    on.pointerdown={second_click.note_press(event)}
    on.pointerup={second_click.note_release(event)}
  >
    <header>
      <hgroup>
        <h1>"One Potato Too Many"</h1>
        <p>{game.route.pass.title}</p>
      </hgroup>
      <Tally/>
      <Menu/>
    </header>
    <div class="stage">
      <div class="picture"><Cloth/></div>
      if viewpoint.close_llama is some(llama) { <CloseUp llama={llama}/> }
      <Notices/>
    </div>
    if game.attempt.is_finished() { <Finished/> } else { <Workbench/> }
    if @is_choosing_trail { <TrailList on.close={@is_choosing_trail = false}/> }
    if @shows_help { <Help on.close={@shows_help = false}/> }
    <dialog.ConfirmDialog/>
    <tooltips.Tooltips/>
  </main>
}

view Menu() {
  <div class="tools">
    <button on.click={@is_choosing_trail = true}><Icon name={icons.mountain_snow}/>"Trails"</button>
    <IconButton label="Start over" on.click={ask_to_start_over()}>
      <Icon name={icons.rotate_ccw}/>
    </IconButton>
    <IconButton label="Sound" aria-pressed={sound.is_on} on.click={sound.toggle()}>
      <Icon name={if sound.is_on { icons.volume_2 } else { icons.volume_x }}/>
    </IconButton>
    <IconButton label="How to play" on.click={@shows_help = true}>
      <Icon name={icons.circle_question_mark}/>
    </IconButton>
  </div>
}

view IconButton(label: Str, children: view(), ...button) {
  <button class="icon" aria-label={label} data-tip={label} ...>children()</button>
}

view Tally() {
  live percent = game.attempt.herd.march.percent()

  <progress aria-label="Distance covered" max="100" value={@percent}></progress>
  <p class="moves">
    <i class="way">{game.route.way.title}</i>
    <b>{game.attempt.moves().with_noun("move", "moves")}</b>
    " · par {game.route.par()}"
  </p>
}

// A notice is pinned over the sky, so that the cloth keeps its size and play goes on under it.
view Notices() {
  <div class="notices">
    if shelf.is_unstored(game.route) {
      <p role="alert">
        "The browser won't store this crossing. It will be lost if you close the page."
      </p>
    }
  </div>
}

view PackAgain() {
  var found = shelf.find_packing(game.route)

  fn pack() {
    // Another tab may have untied this trail's herd since.
    @found = shelf.find_packing(game.route)
    if @found is some(packing) { game.pack_as(packing) }
    Window.focus("cloth")
  }

  if @found is not none {
    <div class="tools pack-again">
      <button class="primary" on.click={pack()}>
        <Icon name={icons.history}/>"Pack as last time"
      </button>
    </div>
  }
}

view Workbench() {
  live remark = game.setback.map(setback => captions.about_setback(game.attempt, setback))
    else captions.remark_on(game.attempt)
  live has_spill = game.attempt.cargo.manifest.places.has(:spilled)

  // The button is about to be disabled, and Space would then go nowhere.
  fn reload() {
    game.press_reload()
    Window.focus("cloth")
  }

  // This one keeps the focus for as long as it can be pressed again.
  fn undo() {
    viewpoint.undo()
    if not game.can_undo { Window.focus("cloth") }
  }

  <footer>
    <p role="status">
      <b>{@remark.news}</b>
      " "
      <span class="advice">
        if viewpoint.close_llama is not none {
          "Drag a potato, or tap to lift it and tap again to set it down."
        } else if tools.current == :restack {
          "Drag any potato, or use the arrows and Space. Choose Lob when you're done."
        } else {
          {@remark.advice}
        }
      </span>
    </p>
    if game.attempt.is_unpacked() { <PackAgain key={game.route.name()}/> }
    <div class="tools">
      <button disabled={not game.can_undo} on.click={undo()}>"Undo"</button>
      <button class.primary={@has_spill} disabled={not @has_spill} on.click={reload()}>
        <Icon name={icons.shopping_basket}/>"Reload"
      </button>
      <button
        aria-pressed={viewpoint.close_llama is not none}
        on.click={viewpoint.toggle_close_up()}
      >
        "Close-up"
      </button>
      <div class="segmented" role="group" aria-label="What dragging does">
        for tool in Tool.all {
          <button aria-pressed={tools.current == tool} on.click={tools.choose(tool)}>
            {tool.label}
          </button>
        }
      </div>
    </div>
  </footer>
}

view Finished() {
  var shows_sampler = true

  <footer>
    <p role="status"><b>"All forty-one have been delivered."</b></p>
    if not @shows_sampler {
      <div class="tools">
        <button on.click={@shows_sampler = true}>"See the sampler"</button>
        <Onward/>
      </div>
    }
  </footer>
  if @shows_sampler { <Arrival on.close={@shows_sampler = false}/> }
}
