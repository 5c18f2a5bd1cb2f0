// Thumping with a key, a mouse or a finger.
import ./game
import ./song

// Something that the player can press with.
pub type Input = key(Text) | pointer(Int)

// The pad is the one button that Enter thumps on.
pub const pad_id = "pad"

// What the player last kept a beat with. Letting go of anything else doesn't end a lean.
var holder: Input? = none

pub fn press(input: Input, time: F64) {
  game.catch_up(time)
  if game.phase != :playing { return }
  is_kept = song.press(time)
  if is_kept { @holder = input }
}

pub fn release(input: Input, time: F64) {
  if @holder != input { return }
  game.catch_up(time)
  song.release(time)
}

type Motion = down | repeat | up

pub fn key_down(event: KeyEvent) {
  handle_key(event, if event.repeat { :repeat } else { :down })
}

pub fn key_up(event: KeyEvent) {
  handle_key(event, :up)
  release(:key(event.key), event.time_stamp)
}

// This is the whole rule for keys. Whatever it doesn't prevent is left to the browser, which works
// the button that has the focus as Enter goes down or Space comes up, and otherwise scrolls.
fn handle_key(event: KeyEvent, motion: Motion) {
  match (event.key, motion, game.phase) {
    ("Escape", :down | :repeat, _) => game.pause()

    // Enter works "Pause", so that it can be reached by keys, but Space thumps even there.
    ("Enter", :down, :playing) if has_other_button_focus() => {}

    // A thump mustn't also work a button or scroll the table away. Some browsers work a button as
    // Space comes up even if its going down was prevented, so both are.
    (" " | "Enter", :down, :playing) => {
      event.prevent_default()
      press(:key(event.key), event.time_stamp)
    }
    (" ", :up, :playing) => event.prevent_default()

    // A key that's kept down would press "Carry on" as soon as the song paused. Space's repeats
    // would also scroll the measuring.
    ("Enter", :repeat, :playing | :paused) | (" ", :repeat, _) => event.prevent_default()
    else => {}
  }
}

fn has_other_button_focus() -> Bool {
  Window.find("button", "id").any(((id, has_focus)) => has_focus and id != pad_id)
}
