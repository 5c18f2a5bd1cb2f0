// What a section sounds like when it's struck.
import ./cloth { Length, felted_length }

// `cents` is the pitch above that of solid felt, and the slap has little in it above `slap_hertz`.
pub data Tone { cents: Int, slap_hertz: Int, ring_ms: Int }

// A semitone stands for about six millimeters, so the work of one lean is easy to hear.
pub fn tone_of(length: Length) -> Tone {
  slack = length - felted_length
  Tone { cents: 16 * slack, slap_hertz: 300 + 18 * slack, ring_ms: 90 + slack }
}

pub proof fn tighter_is_duller(tighter: Length, slacker: Length) {
  require tighter < slacker
  claim tone_of(tighter).cents < tone_of(slacker).cents
  claim tone_of(tighter).slap_hertz < tone_of(slacker).slap_hertz
  claim tone_of(tighter).ring_ms < tone_of(slacker).ring_ms
}

expect tone_of(640) == Tone { cents: 1600, slap_hertz: 2100, ring_ms: 190 }
