// A helper for the tests of sound.
import math { tau }
import ./voices { sample_rate }

// The amplitude of one frequency in the samples.
pub fn level_at(samples: [F64], hertz: F64) -> F64 {
  var x = 0.0, y = 0.0
  for at, sample in samples {
    angle = tau * hertz * F64(at) / F64(sample_rate)
    x += sample * angle.cos()
    y += sample * angle.sin()
  }

  2.0 * (x * x + y * y).sqrt() / F64(samples.size)
}
