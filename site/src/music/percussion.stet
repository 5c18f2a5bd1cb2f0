// The sounds of hands, wet cloth and the table.
import math { tau }
import random
import ../rules/tone { Tone }
import ./signal { Resonator, finished, hertz, sample_count, sample_rate }

// This puts a section of the wanted length on the D below middle C, which is in all three scales.
const felt_pitch = 40.4

fn frequency_of(tone: Tone) -> F64 { hertz(felt_pitch + F64(tone.cents) / 100.0) }

// A ringing body under a wet slap. The overtones carry the pitch on a speaker too small for bass.
pub fn thump(tone: Tone) -> List<F32> {
  (frequency, ring) = (frequency_of(tone), F64(tone.ring_ms) / 1000.0)
  slap = hiss(F64(tone.slap_hertz), 1.5 * ring)
  samples = List.filled_by(slap.size, at => {
    time = F64(at) / sample_rate
    angle = tau * frequency * time
    decay = (-3.5 * time / ring).exp()
    overtones =
      0.7 * (2.0 * angle).sin() + decay * (0.5 * (3.0 * angle).sin() + 0.3 * (4.1 * angle).sin())
    decay * (angle.sin() + overtones) + 2.5 * slap[at] * decay.powi(4)
  })

  finished(samples, 0.001, 0.02)
}

// A flat hand on the cloth. It holds its note where a thump dies away, so that it can be soft and
// still be heard, even under the player's own thump as that lags on a slow device.
pub fn pat(tone: Tone) -> List<F32> {
  (frequency, ring) = (frequency_of(tone), F64(tone.ring_ms) / 1000.0)
  slap = hiss(F64(tone.slap_hertz), 0.12)
  samples = List.filled_by(slap.size, at => {
    time = F64(at) / sample_rate
    angle = tau * frequency * time
    note = angle.sin() + 0.35 * (2.0 * angle).sin() + 0.25 * (3.0 * angle).sin()
    note * (-0.7 * time / ring).exp() + 0.3 * slap[at] * (-120.0 * time).exp()
  })

  finished(samples, 0.003, 0.04)
}

// Water being pressed out by a lean, with the section's note sagging as it tightens.
pub fn squeeze(tone: Tone) -> List<F32> {
  frequency = frequency_of(tone)
  water = hiss(F64(tone.slap_hertz), 0.2)
  samples = List.filled_by(water.size, at => {
    time = F64(at) / sample_rate
    bubbling = 1.0 + (tau * 45.0 * time).sin()
    (tau * frequency * time * (1.0 - 0.4 * time)).sin() + 1.5 * bubbling * water[at]
  })

  finished(samples, 0.02, 0.17)
}

// The leader's knuckle on the edge of the table.
pub fn knock() -> List<F32> {
  samples = List.filled_by(sample_count(0.08), at => {
    time = F64(at) / sample_rate
    ((tau * 880.0 * time).sin() + 0.5 * (tau * 1490.0 * time).sin()) * (-70.0 * time).exp()
  })

  finished(samples, 0.001, 0.01)
}

fn hiss(cutoff: F64, seconds: F64) -> List<F64> {
  var dice = random.new(1), muffler = Resonator(), samples = List<F64>()
  muffler.tune(cutoff, cutoff)
  for _ in 0..sample_count(seconds) { samples.push(muffler.filter(2.0 * dice.float() - 1.0)) }
  samples
}
