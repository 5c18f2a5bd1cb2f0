// Measurements of finished samples, which know nothing of how they were made.

// A sound matches a copy of itself that's delayed by any number of periods, so this takes the
// shortest delay that matches well. It hears from 70 to 800 Hz.
pub fn heard_hertz(samples: [F32]) -> F64 {
  likeness = List.filled_by(345, lag => likeness_at(samples, lag))
  var best = 0.0
  for it in likeness[30..] { best = max(best, it) }
  for lag in 30..344 {
    is_peak = likeness[lag] >= max(likeness[lag - 1], likeness[lag + 1])
    if is_peak and likeness[lag] >= 0.9 * best { return 24_000.0 / F64(lag) }
  }

  panic("the sound has no pitch")
}

fn likeness_at(samples: [F32], lag: Int) -> F64 {
  var total = 0.0
  for at in lag..samples.size { total += F64(samples[at] * samples[at - lag]) }
  total
}

// The share of a sound's energy that's in its fast changes.
pub fn brightness(samples: [F32]) -> F64 {
  var change = 0.0, energy = 0.0
  for at in 1..samples.size {
    change += F64(samples[at] - samples[at - 1]).powi(2)
    energy += F64(samples[at]).powi(2)
  }

  change / energy
}

pub fn is_clean(samples: [F32]) -> Bool {
  samples.first() == 0.0
    and samples.last() == 0.0
    and samples.all(it => it.abs() <= 1.0)
    and samples.any(it => it.abs() > 0.99)
}

// How long a sound takes to give out nine tenths of its energy.
pub fn heard_seconds(samples: [F32]) -> F64 {
  var energy = 0.0, so_far = 0.0
  for sample in samples { energy += F64(sample).powi(2) }
  for at, sample in samples {
    so_far += F64(sample).powi(2)
    if so_far >= 0.9 * energy { return F64(at) / 24_000.0 }
  }

  panic("the sound is empty")
}
