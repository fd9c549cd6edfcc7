// What a sleeper sounds like: a set of sine waves that ring when they're struck, and die away.
import math { tau }
import ./pitch { Key }
import ./voyage { Voice }

pub const sample_rate = 48_000

// `ratio` is to the note's frequency, and `seconds` is how long it takes to fall to about a third,
// for middle C.
data Partial { ratio: F64, level: F64, seconds: F64 }

fn partials(voice: Voice) -> List<Partial> {
  // Two ratios that are nearly the same shimmer. They can also cancel, so the note itself has one.
  rows: List<(F64, F64, F64)> = match voice {
    :bell => [
      (0.5, 0.16, 3.4),
      (1.0, 0.90, 2.8),
      (2.003, 0.16, 2.2),
      (2.0, 0.42, 1.7),
      (3.01, 0.26, 0.9),
      (4.17, 0.15, 0.45),
      (5.43, 0.10, 0.25),
      (6.8, 0.06, 0.12),
    ]
    :gong => [
      (0.5, 0.22, 4.0),
      (1.0, 1.00, 4.0),
      (1.995, 0.30, 3.2),
      (2.01, 0.40, 2.4),
      (2.98, 0.24, 1.6),
      (3.52, 0.12, 0.9),
      (4.96, 0.12, 0.7),
      (7.3, 0.06, 0.3),
    ]
    :marimba => [(1.0, 1.25, 0.9), (2.0, 0.06, 0.3), (3.99, 0.42, 0.2), (9.9, 0.12, 0.05)]
  }

  rows.map(((ratio, level, seconds)) => Partial { ratio, level, seconds })
}

// A point that circles the origin and spirals in. Its height is the sound.
type Wave { x: F64 = 0.0, y: F64 = 0.0, turn_x: F64, turn_y: F64, level: F64, millihertz: Int }

fn Wave.new(hertz: F64, level: F64, seconds: F64) -> Wave {
  angle = tau * hertz / F64(sample_rate)
  shrink = (-1.0 / (seconds * F64(sample_rate))).exp()
  millihertz = (1000.0 * hertz).round().to_int() else panic("a frequency is finite")
  Wave { turn_x: shrink * angle.cos(), turn_y: shrink * angle.sin(), level, millihertz }
}

pub type Chime { waves: List<Wave> }

pub fn Chime.new(voice: Voice, key: Key) -> Chime {
  hertz = pitch.hertz(key)
  sustain = (pitch.hertz(60) / hertz).pow(0.3)
  tones = partials(voice)
    .filter(partial => partial.ratio * hertz < 0.45 * F64(sample_rate))
    .map(partial => Wave(partial.ratio * hertz, partial.level, partial.seconds * sustain))

  // The knock of the bump is over within a beat, so each one stands out from a note that's ringing.
  // A low note is slow to speak, so it knocks harder.
  knock = max(sustain, 1.0)
  Chime { waves: tones + [Wave(1730.0, 0.2 * knock, 0.012), Wave(3370.0, 0.14 * knock, 0.006)] }
}

// How fast the whole deck's sound is rising at each frequency. Sleepers share a frequency when they
// have one pitch or are octaves apart, and they all share the knock's.
pub type Slopes { by_millihertz: Map<Int, F64> }

pub fn Slopes.new(chimes: [Chime]) -> Slopes {
  var by_millihertz = Map<Int, F64>()
  for chime in chimes {
    for wave in chime.waves { by_millihertz.get_or_insert(wave.millihertz, 0.0) += wave.x }
  }

  Slopes { by_millihertz }
}

// Adds energy at each wave's frequency without moving its height, by pushing it the way that the
// deck's sound is already going. A push the other way could cancel a wave that's still ringing,
// whether in this chime or another, and the bump would be lost.
pub fn Chime.strike(edit self, loudness: F64, slopes: Slopes) {
  for edit wave in @waves {
    slope = slopes.by_millihertz.get(wave.millihertz) else panic("this chime is on the deck")
    direction = if slope < 0.0 { -1.0 } else { 1.0 }
    added = loudness * wave.level
    along = max(direction * wave.x, 0.0)
    wave.x += direction * ((along * along + added * added).sqrt() - along)
  }
}

pub fn Chime.is_silent(self) -> Bool { @waves.all(wave => wave.x == 0.0 and wave.y == 0.0) }

// Fills `samples` with what comes next.
pub fn Chime.ring(edit self, edit samples: [F64]) {
  for edit sample in samples {
    var sum = 0.0
    for edit wave in @waves {
      x = wave.x * wave.turn_x - wave.y * wave.turn_y
      wave.y = wave.x * wave.turn_y + wave.y * wave.turn_x
      wave.x = x
      sum += wave.y
    }

    sample = sum
  }

  // This is far below what 16 bits can hold, and it keeps the waves away from slow, tiny floats.
  for edit wave in @waves {
    if wave.x.abs() + wave.y.abs() < 1e-6 {
      wave.x = 0.0
      wave.y = 0.0
    }
  }
}

// The engine at a time in seconds: a low, reedy note that throbs four times a second.
pub fn drone(hertz: F64, time: F64) -> F64 {
  throb = (tau * 4.0 * time).sin()
  angle = tau * hertz * time
  overtones = 0.55 * (2.0 * angle + 0.9 * time).sin()
    + 0.35 * (3.0 * angle).sin()
    + 0.2 * (4.0 * angle - 1.3 * time).sin()
  (0.9 + 0.1 * throb) * angle.sin() + (0.75 + 0.25 * throb) * overtones
}
