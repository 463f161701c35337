// Keeps the second half of a double click that closes a dialog from whatever was behind it.
import browser
import page
import ../rules/vector { xy }

// A press that's this soon after a click in a dialog, and this near to it, is its second half.
const longest_gap_ms = 500.0
const furthest_pixels = 50.0

// The end of the latest click in a dialog, or on the shade around it.
var first_half: PointerEvent? = none

// A button acts when it's let go, but it's the press that is judged.
var is_press_ignored = false

// This goes by when each happened, since setting out on a trail can keep the page busy for a while.
pub fn is_second_half(press: PointerEvent) -> Bool {
  first = @first_half else return false
  slip = xy(press.client_x - first.client_x, press.client_y - first.client_y)
  press.time_stamp - first.time_stamp < longest_gap_ms and slip.length() < furthest_pixels
}

pub fn note_press(event: PointerEvent) { @is_press_ignored = is_second_half(event) }

pub fn note_release(event: PointerEvent) {
  if not page.exists("dialog") { return }
  @first_half = event
  @is_press_ignored = false
}

// This hears a click before any button does. One that comes from a key has a `detail` of 0.
pub fn shield_buttons(whole_page: HTMLElement) {
  whole_page.on_click(
    event => if @is_press_ignored and event.detail > 0 { event.stop_propagation() },
    capture: true,
  )
}
