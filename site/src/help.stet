import widgets/dialog
import widgets/shortcuts
import ./keyboard

pub view Help(on.close) {
  <dialog.Dialog class="help" aria-label="How to play" on.close={on.close()}>
    <h2 tabindex="-1" autofocus>"How to Play"</h2>
    <p>
      "A llama that's over its limit sits down, and you have one potato too many. But a potato in "
      "midair is nobody's load, so the herd walks for as long as you keep one there."
    </p>
    <ul>
      <li>
        <b>"Lob. "</b>
        "Drag to where the arc should peak, and let go. Each bowl marks where the basket of the llama "
        "in that color will be. High lobs go further, and land harder."
      </li>
      <li>
        <b>"Reload. "</b>"Nobody moves while a potato is on the ground. Drag it back on, or tap it."
      </li>
      <li>
        <b>"Restack. "</b>"Move any potato, to make a hollow that will catch. The wheel turns it."
      </li>
      <li>
        <b>"Choose who sits. "</b>
        "A tall llama has to sit to duck a branch. One that sits near the start of a bridge makes the "
        "climb off it easy."
      </li>
      <li>
        <b>"Make par. "</b>
        "Each lob is a move. Once you've set off, so is each potato that you pick up."
      </li>
    </ul>
    <shortcuts.Sheet commands={keyboard.commands}/>
    <footer><button on.click={on.close()}>"Close"</button></footer>
  </dialog.Dialog>
}
