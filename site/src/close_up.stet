// The panel that goes with a close-up of one llama's basket, and the search for its hollows.
import icons { Icon }
import ./captions
import ./controls/aiming
import ./controls/grip
import ./controls/viewpoint
import ./game
import ./rules/hollows { Hollows, Survey }

// A survey gets this much of each frame, but no more steps than this, in case the clock is coarse.
const survey_time = 7ms
const survey_steps = 100

var finished_survey: Survey? = none

// These go at once if the load changes, without waiting for the next frame.
pub live marks: Hollows? = marks_now()

fn marks_now() -> Hollows? {
  survey = try @finished_survey
  if is_current(survey) { survey.hollows() } else { none }
}

fn is_current(survey: Survey) -> Bool {
  llama = viewpoint.close_llama else return false
  survey.describes(game.attempt, llama, aiming.next_to_fly else return false)
}

fn new_survey() -> Survey? {
  Survey(game.attempt, try viewpoint.close_llama, try aiming.next_to_fly)
}

fn work_on(edit survey: Survey) {
  start = Clock.monotonic()
  for _ in 0..survey_steps {
    survey.step()
    if Clock.monotonic() - start >= survey_time { return }
  }
}

task look_for_hollows {
  run while viewpoint.close_llama is not none

  @finished_survey = none
  var survey: Survey? = none
  loop {
    _ = await Window.next_frame()
    if @marks is not none { continue }
    if @finished_survey is not none { @finished_survey = none }
    if not (survey is some(begun) and is_current(begun)) { survey = new_survey() }
    if edit survey is some(begun) { work_on(edit begun) }
    if survey?.hollows() is not none { @finished_survey = survey.take() }
  }
}

pub view CloseUp(llama: Int) {
  live llamas = game.attempt.herd.llamas
  live manifest = game.attempt.cargo.manifest

  // The button is about to be disabled, and Space would then go nowhere.
  fn fetch() {
    viewpoint.fetch_spill()
    Window.focus("cloth")
  }

  <section class="close-up" aria-label="Close-up">
    <div class="tools herd" role="group" aria-label="Whose basket">
      for number in reverse 0..@llamas.size {
        <button
          aria-label={@llamas[number].character.title}
          aria-pressed={number == llama}
          on.click={viewpoint.look_at(number)}
        >
          {@llamas[number].character.title}
          <small>"{@manifest.load(number)}/{@manifest.limits[number]}"</small>
        </button>
      }
    </div>
    <div class="tools">
      <button
        disabled={game.attempt.hand is not none or not @manifest.places.has(:spilled)}
        on.click={fetch()}
      >
        <Icon name={icons.hand_grab}/>"Fetch a spill"
      </button>
      <Turn label="Turn it left" angle={-grip.turn_angle}><Icon name={icons.undo}/></Turn>
      <Turn label="Turn it right" angle={grip.turn_angle}><Icon name={icons.redo}/></Turn>
    </div>
    <p class="hollows" aria-live="polite">{captions.about_hollows(game.attempt, @marks)}</p>
  </section>
}

view Turn(label: Str, angle: F64, children: view()) {
  <button
    class="icon"
    aria-label={label}
    data-tip={label}
    disabled={not grip.is_holding}
    on.click={grip.turn(angle)}
  >
    children()
  </button>
}
