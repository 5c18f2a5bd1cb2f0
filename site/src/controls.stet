// Thumping with a key, a mouse or a finger.
import ./game
import ./song

// Something that the player can press with.
pub type Input = key(Text) | pointer(Int)

// What the player last kept a beat with. Letting go of anything else doesn't end a lean.
var holder: Input? = none

pub fn press(input: Input, time: F64) {
  game.catch_up(time)
  if game.phase != :playing { return }
  is_kept = song.press(time)
  if is_kept { @holder = input }
}

pub fn release(input: Input, time: F64) {
  if @holder != input { return }
  game.catch_up(time)
  song.release(time)
}
