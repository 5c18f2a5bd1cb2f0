// What the voices and the thumps are both made with.
import math { pi, tau }

pub const sample_rate = 24_000.0

pub fn sample_count(seconds: F64) -> Size { (seconds * sample_rate).to_int_clamped(0, 1 << 24) }

// The frequency of a MIDI pitch.
pub fn hertz(pitch: F64) -> F64 { 440.0 * ((pitch - 69.0) / 12.0).exp2() }

// A filter that rings at one frequency, passes what's below it and muffles what's above.
pub type Resonator { pull: F64 = 0.0, damping: F64 = 0.0, last: F64 = 0.0, before_last: F64 = 0.0 }

pub fn Resonator.new() -> Resonator { Resonator {} }

pub fn Resonator.tune(edit self, frequency: F64, bandwidth: F64) {
  radius = (-pi * bandwidth / sample_rate).exp()
  @pull = 2.0 * radius * (tau * frequency / sample_rate).cos()
  @damping = radius * radius
}

pub fn Resonator.filter(edit self, input: F64) -> F64 {
  output = (1.0 - @pull + @damping) * input + @pull * @last - @damping * @before_last
  @before_last = @last
  @last = output
  output
}

// Scales a sound so that its peak is 1, and fades its ends so that they don't click.
pub fn finished(samples: [F64], fade_in: F64, fade_out: F64) -> List<F32> {
  faded = List.filled_by(samples.size, at => {
    rise = F64(at) / (fade_in * sample_rate)
    fall = F64(samples.size - 1 - at) / (fade_out * sample_rate)
    samples[at] * min(1.0, min(rise, fall))
  })

  var peak = F64.epsilon()
  for sample in faded { peak = max(peak, sample.abs()) }
  faded.map(sample => F32(sample / peak))
}
