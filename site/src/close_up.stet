// The panel that goes with a close-up of one llama's basket.
import icons { Icon }
import ./controls
import ./game

pub view CloseUp(llama: Int) {
  live llamas = game.attempt.herd.llamas
  live manifest = game.attempt.cargo.manifest

  // The button is about to be disabled, and Space would then go nowhere.
  fn fetch() {
    controls.fetch_spill()
    Window.focus("cloth")
  }

  <section class="close-up" aria-label="Close-up">
    <div class="tools herd" role="group" aria-label="Whose basket">
      for number in reverse 0..@llamas.size {
        <button
          aria-label={@llamas[number].character.title}
          aria-pressed={number == llama}
          on.click={controls.look_at(number)}
        >
          {@llamas[number].character.title}
          <small>"{@manifest.load(number)}/{@manifest.limits[number]}"</small>
        </button>
      }
    </div>
    <div class="tools">
      <button
        disabled={game.attempt.hand is not none or not @manifest.places.has(:spilled)}
        on.click={fetch()}
      >
        <Icon name={icons.hand_grab}/>"Fetch a spill"
      </button>
      <Turn label="Turn it left" angle={-controls.turn_angle}><Icon name={icons.undo}/></Turn>
      <Turn label="Turn it right" angle={controls.turn_angle}><Icon name={icons.redo}/></Turn>
    </div>
  </section>
}

view Turn(label: Str, angle: F64, children: view()) {
  <button
    class="icon"
    aria-label={label}
    data-tip={label}
    disabled={not controls.is_holding}
    on.click={game.turn_hand(angle)}
  >
    children()
  </button>
}
