import widgets/dialog
import widgets/shortcuts
import ./controls/keyboard

pub view Help(on.close) {
  <dialog.Dialog class="help" aria-label="How to play" on.close={on.close()}>
    <h2 tabindex="-1" autofocus>"How to Play"</h2>
    <p>
      "A llama that's over its limit sits down, and you have one potato too many. But a potato in "
      "midair is nobody's load, so the herd walks for as long as you keep one there."
    </p>
    <ul>
      <li>
        <b>"Lob. "</b>
        "Drag to where the arc should peak, and let go. Each bowl marks where the basket of the llama "
        "in that color will be. High lobs go further, and land harder."
      </li>
      <li>
        <b>"Reload. "</b>"Nobody moves while a potato is on the ground. Drag it back on, or tap it."
      </li>
      <li>
        <b>"Restack. "</b>"Move any potato, to make a hollow that will catch. The wheel turns it."
      </li>
      <li>
        <b>"Close-up. "</b>
        "Restack one basket at a time. Tap a potato or fetch a spill, turn it, and tap to set it down. "
        "Once all 41 are aboard and at rest, seven marks show where the next potato would stay if it "
        "were dropped from a high lob's peak (●), and where it wouldn't (×). Looking is free."
      </li>
      <li>
        <b>"Undo. "</b>
        "Put every potato back as it was just before your last pickup, or your last Reload. Press "
        "again to go further back, as far as the last lob or the herd's last step. It costs no move, "
        "and gives none back. A pickup that's made in the middle of a lob or a walk can't be undone."
      </li>
      <li>
        <b>"Hand-packed. "</b>
        "Trails offers each trail ready-packed, or with empty baskets and low stakes, where the shape "
        "of a pile decides the catch. Pack for free while the herd is tied. With all 41 aboard, the "
        "first lob unties it for good, and next time you can Pack as last time."
      </li>
      <li>
        <b>"Choose who sits. "</b>
        "A tall llama has to sit to duck a branch. One that sits near the start of a bridge makes the "
        "climb off it easy."
      </li>
      <li>
        <b>"Make par. "</b>
        "Each lob is a move. Once you've set off, so is each potato that you pick up."
      </li>
    </ul>
    <shortcuts.Sheet commands={keyboard.commands}/>
    <footer><button on.click={on.close()}>"Close"</button></footer>
  </dialog.Dialog>
}
