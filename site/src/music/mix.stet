// How loud each sound is, and where in the room it comes from.
import math { tau }
import ../rules/cloth { Place, section_count }
import ./percussion
import ./score { Sound, Voice }
import ./voice { sing }

// `pan` is from -1 on the left to 1 on the right.
pub data Clip { samples: List<F32>, gain: F64, pan: F64 = 0.0 }

pub fn clip_of(sound: Sound) -> Clip {
  // A thump is made from its own tone and from nothing else, whoever gives it.
  claim if sound is :thump(it) { identical(result.samples, percussion.thump(it.tone)) }
  claim if sound is :squeeze(it) { identical(result.samples, percussion.squeeze(it.tone)) }

  // So is a pat, which comes from the center.
  claim if sound is :pat(it) {
    identical(result.samples, percussion.pat(it)) and result.pan == 0.0
  }

  // No sound is muted.
  claim result.gain >= 0.02

  match sound {
    // The player steers by their own thump, so it stands well clear of the other five.
    :thump(thump) if thump.place == 0 => Clip { samples: percussion.thump(thump.tone), gain: 0.75 }
    :thump(thump) => Clip {
      samples: percussion.thump(thump.tone),
      gain: 0.04 + 0.025 * F64(thump.force),
      pan: pan_of(thump.place),
    }
    :squeeze(thump) => Clip { samples: percussion.squeeze(thump.tone), gain: 0.25 }
    :pat(tone) => Clip { samples: percussion.pat(tone), gain: 0.28 }
    :voice(note) => Clip {
      samples: sing(note.vocable, note.pitch, F64(note.ms) / 1000.0, note.singer.place),
      gain: loudness(note),
      pan: pan_of(note.singer.place),
    }
    :knock => Clip { samples: percussion.knock(), gain: 0.3 }
  }
}

// The voices share a register with the thumps, and would mask them if they were much louder.
fn loudness(note: Voice) -> F64 {
  if note.vocable == :mm { 0.022 } else if note.singer == :morag { 0.1 } else { 0.05 }
}

// Sunwise from the player is to the left.
fn pan_of(place: Place) -> F64 { -0.8 * (tau * F64(place) / F64(section_count)).sin() }

expect pan_of(2) < -0.5 and pan_of(6).abs() < 0.01 and pan_of(10) > 0.5
