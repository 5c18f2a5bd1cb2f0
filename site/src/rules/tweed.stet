// The tweeds that there are to waulk, and how they come off the loom.
import math { tau }
import random
import ./cloth { Length, felted_length, section_count, slackest_length }

// A section differs from the usual length by up to `swell` from the loom's slow changes of tension,
// which can be heard coming, and by up to `flaw` from faults of its own, which can't.
pub table Tweed | called: Str | pace: Str | first_beat_ms: Int | swell: F64 | flaw: F64 {
  crotal        | "Crotal"    | "Slow"    | 880                | 20.0       | 3.0
  heather       | "Heather"   | "Steady"  | 780                | 22.0       | 10.0
  minch         | "Minch"     | "Quick"   | 700                | 16.0       | 24.0
}

const usual_length = 700.0

const quickest_beat_ms = 640

// The song quickens a little with each verse, as the cloth warms and softens.
pub fn Tweed.beat_ms(self, verses_sung: Size) -> Int {
  // This leaves time for a lean after the latest press, unless the device is slow.
  claim result >= quickest_beat_ms

  max(quickest_beat_ms, @first_beat_ms - 20 * verses_sung)
}

pub fn Tweed.weave(self, seed: u32) -> [Length; section_count] {
  var dice = random.new(seed)
  start = dice.float() * tau
  var lengths: [Length; section_count] = [felted_length; section_count]
  for section in 0..section_count {
    swell = @swell * (start + 2.0 * tau * F64(section) / F64(section_count)).sin()
    flaw = @flaw * (2.0 * dice.float() - 1.0)
    lengths[section] = (usual_length + swell + flaw).to_int_clamped(felted_length, slackest_length)
  }

  lengths
}
