// A woman's singing voice: a buzz and some breath, shaped by the resonances of a mouth.
import math { tau }
import random
import ./signal { Resonator, finished, hertz, sample_count, sample_rate }
import ./tune { Consonant, Vocable, Vowel }

// The frequencies at which a mouth rings.
type Formants = [F64; 4]

table vowel_formants(vowel: Vowel) -> Formants {
  :a   => [820.0, 1250.0, 2850.0, 3900.0]
  :e   => [470.0, 2150.0, 2850.0, 3900.0]
  :i   => [350.0, 2400.0, 3100.0, 4000.0]
  :o   => [500.0, 860.0, 2830.0, 3800.0]
  :u   => [370.0, 760.0, 2700.0, 3800.0]
  :hum => [260.0, 520.0, 2200.0, 3300.0]
}

// The shape that a syllable starts from.
fn opening_formants(vocable: Vocable) -> Formants {
  match vocable.consonant {
    :open | :h => vowel_formants(vocable.vowel)
    :r => [350.0, 1250.0, 1750.0, 3500.0]
    :l => [340.0, 1400.0, 2900.0, 3800.0]
    :v => [260.0, 900.0, 2300.0, 3600.0]
  }
}

const consonant_seconds = 0.07

// The mouth and the pitch change slowly, so they're only worked out once in this many samples.
const block_size = 24

// Each `singer` has her own tuning and vibrato, which is what makes several sound like a group.
pub fn sing(vocable: Vocable, pitch: Int, seconds: F64, singer: Int) -> List<F32> {
  (from, to) = (opening_formants(vocable), vowel_formants(vocable.vowel))
  var samples = throat(vocable.consonant, pitch, seconds, singer)
  for formant in 0..4 {
    var mouth = Resonator()
    for at in 0..samples.size {
      if at % block_size == 0 {
        frequency = from[formant] + (to[formant] - from[formant]) * openness(at)
        mouth.tune(frequency, 140.0 + 0.015 * frequency)
      }

      samples[at] = mouth.filter(samples[at])
    }
  }

  // A real mouth has higher formants too, which lift the treble and keep the vowels distinct.
  for at in reverse 1..samples.size { samples[at] += 3.5 * (samples[at] - samples[at - 1]) }

  finished(samples, 0.025, min(0.07 + 0.1 * seconds, seconds / 2.0))
}

// From 0 as the consonant starts to 1 in the vowel.
fn openness(at: Int) -> F64 {
  min(1.0, F64(at) / (consonant_seconds * sample_rate)).powi(2)
}

fn throat(consonant: Consonant, pitch: Int, seconds: F64, singer: Int) -> List<F64> {
  var dice = random.new(singer), samples = List<F64>()
  var phase = dice.float(), step = 0.0, drift = 0.0
  tuning = 0.16 * (dice.float() - 0.5)
  vibrato_hertz = 4.8 + dice.float()
  for at in 0..sample_count(seconds) {
    if at % block_size == 0 {
      drift = 0.98 * drift + 0.04 * (dice.float() - 0.5)
      bend = tuning + drift + ornament(F64(at) / sample_rate, vibrato_hertz)
      step = hertz(F64(pitch) + bend) / sample_rate
    }

    phase += step
    if phase >= 1.0 { phase -= 1.0 }
    (voicing, breath) = airflow(consonant, openness(at))
    samples.push(voicing * sawtooth(phase, step) + breath * (dice.float() - 0.5))
  }

  samples
}

// In semitones. A singer slides up to a note, and lets it waver once it's held.
fn ornament(time: F64, vibrato_hertz: F64) -> F64 {
  -0.9 * (-time / 0.035).exp() + 0.2 * min(1.0, time / 0.5) * (tau * vibrato_hertz * time).sin()
}

// How much of the sound is voice, and how much is breath.
fn airflow(consonant: Consonant, open: F64) -> (F64, F64) {
  match consonant {
    :open => (1.0, 0.05)
    :h => (open, 0.05 + 0.3 * (1.0 - open))
    :r | :l | :v => (0.4 + 0.6 * open, 0.05)
  }
}

// The corner is rounded over two samples, since a sharp one would alias and whistle.
fn sawtooth(phase: F64, step: F64) -> F64 {
  after_corner = max(0.0, 1.0 - phase / step)
  before_corner = max(0.0, 1.0 - (1.0 - phase) / step)
  2.0 * phase - 1.0 + after_corner.powi(2) - before_corner.powi(2)
}
