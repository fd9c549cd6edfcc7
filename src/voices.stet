// What a sleeper sounds like: a set of sine waves that ring when they're struck, and die away.
import math { tau }
import ./deck { beats_per_second }
import ./pitch { Key }
import ./voyage { Voice }

pub const sample_rate = 48_000

// `ratio` is to the note's frequency, and `seconds` is how long it takes to fall to about a third,
// for middle C.
data Partial { ratio: F64, level: F64, seconds: F64 }

fn partials(voice: Voice) -> List<Partial> {
  // Two ratios that are nearly the same shimmer. They can also cancel, so the note itself has one.
  rows: List<(F64, F64, F64)> = match voice {
    :bell => [
      (0.5, 0.16, 3.4),
      (1.0, 0.90, 2.8),
      (2.003, 0.16, 2.2),
      (2.0, 0.42, 1.7),
      (3.01, 0.26, 0.9),
      (4.17, 0.15, 0.45),
      (5.43, 0.10, 0.25),
      (6.8, 0.06, 0.12),
    ]
    :gong => [
      (0.5, 0.22, 4.0),
      (1.0, 1.00, 4.0),
      (1.995, 0.30, 3.2),
      (2.01, 0.40, 2.4),
      (2.98, 0.24, 1.6),
      (3.52, 0.12, 0.9),
      (4.96, 0.12, 0.7),
      (7.3, 0.06, 0.3),
    ]
    :marimba => [(1.0, 1.25, 0.9), (2.0, 0.06, 0.3), (3.99, 0.42, 0.2), (9.9, 0.12, 0.05)]
  }

  rows.map(((ratio, level, seconds)) => Partial { ratio, level, seconds })
}

// A point that circles the origin and spirals in. Its height is the sound.
type Wave { x: F64 = 0.0, y: F64 = 0.0, turn_x: F64, turn_y: F64, level: F64, millihertz: Int }

fn to_millihertz(hertz: F64) -> Int {
  (1000.0 * hertz).round().to_int() else panic("a frequency is finite")
}

fn Wave.new(hertz: F64, level: F64, seconds: F64) -> Wave {
  angle = tau * hertz / F64(sample_rate)
  shrink = (-1.0 / (seconds * F64(sample_rate))).exp()
  millihertz = to_millihertz(hertz)
  Wave { turn_x: shrink * angle.cos(), turn_y: shrink * angle.sin(), level, millihertz }
}

pub type Chime { waves: List<Wave> }

pub fn Chime.new(voice: Voice, key: Key) -> Chime {
  hertz = pitch.hertz(key)
  sustain = (pitch.hertz(60) / hertz).pow(0.3)
  tones = partials(voice)
    .filter(partial => partial.ratio * hertz < 0.45 * F64(sample_rate))
    .map(partial => Wave(partial.ratio * hertz, partial.level, partial.seconds * sustain))

  // The knock of the bump is over within a beat, so each one stands out from a note that's ringing.
  // A low note is slow to speak, so it knocks harder.
  knock = max(sustain, 1.0)
  Chime { waves: tones + [Wave(1730.0, 0.2 * knock, 0.012), Wave(3370.0, 0.14 * knock, 0.006)] }
}

// Everything that's sounding at one moment, as the sum of the waves' points at each frequency.
pub type Din { by_millihertz: Map<Int, (F64, F64)> }

pub fn Din.new(chimes: [Chime], engine: Engine, time: F64) -> Din {
  var din = Din { by_millihertz: Map() }
  for chime in chimes {
    for wave in chime.waves { din.add(wave.millihertz, wave.x, wave.y) }
  }

  for tone in engine_tones {
    angle = engine.angle(tone, time)
    level = engine_volume(time) * tone.level
    din.add(to_millihertz(tone.ratio * engine.hertz), level * angle.cos(), level * angle.sin())
  }

  din
}

fn Din.add(edit self, millihertz: Int, x: F64, y: F64) {
  edit point = @by_millihertz.get_or_insert(millihertz, (0.0, 0.0))
  point = (point.0 + x, point.1 + y)
}

// How fast the sound is rising around a frequency. A beat is too short to tell close frequencies
// apart, so each wave counts by its mean x over the next beat, as it drifts against this frequency.
fn Din.slope(self, millihertz: Int) -> F64 {
  var slope = 0.0
  for other, (x, y) in @by_millihertz {
    drift = tau * F64(other - millihertz) / F64(1000 * beats_per_second)
    slope += if other == millihertz {
      x
    } else {
      (x * drift.sin() + y * (drift.cos() - 1.0)) / drift
    }
  }

  slope
}

// Adds energy at each wave's frequency without moving its height, by pushing it the way that the
// din is already going. A push the other way could cancel something that's still sounding, whether
// in this chime, another or the engine, and the bump would be lost.
pub fn Chime.strike(edit self, loudness: F64, edit din: Din) {
  for edit wave in @waves {
    direction = if din.slope(wave.millihertz) < 0.0 { -1.0 } else { 1.0 }
    added = loudness * wave.level
    along = max(direction * wave.x, 0.0)
    push = direction * ((along * along + added * added).sqrt() - along)
    wave.x += push
    din.add(wave.millihertz, push, 0.0)
  }
}

pub fn Chime.is_silent(self) -> Bool { @waves.all(wave => wave.x == 0.0 and wave.y == 0.0) }

// Fills `samples` with what comes next.
pub fn Chime.ring(edit self, edit samples: [F64]) {
  for edit sample in samples {
    var sum = 0.0
    for edit wave in @waves {
      x = wave.x * wave.turn_x - wave.y * wave.turn_y
      wave.y = wave.x * wave.turn_y + wave.y * wave.turn_x
      wave.x = x
      sum += wave.y
    }

    sample = sum
  }

  // This is far below what 16 bits can hold, and it keeps the waves away from slow, tiny floats.
  for edit wave in @waves {
    if wave.x.abs() + wave.y.abs() < 1e-6 {
      wave.x = 0.0
      wave.y = 0.0
    }
  }
}

// One of the engine's sine waves. It slips by `drift` radians a second against its multiple of the
// note, and its level rises and falls by the share `throb`.
data Tone { ratio: F64, drift: F64, level: F64, throb: F64 }

const engine_tones = [
  Tone { ratio: 1.0, drift: 0.0, level: 0.9, throb: 1.0 / 9.0 },
  Tone { ratio: 2.0, drift: 0.9, level: 0.75 * 0.55, throb: 1.0 / 3.0 },
  Tone { ratio: 3.0, drift: 0.0, level: 0.75 * 0.35, throb: 1.0 / 3.0 },
  Tone { ratio: 4.0, drift: -1.3, level: 0.75 * 0.2, throb: 1.0 / 3.0 },
]

pub const engine_level = 0.17
const engine_start_seconds = 2.0

// A low, reedy note that throbs four times a second. Its times are in seconds.
pub data Engine { hertz: F64 }

fn Engine.angle(self, tone: Tone, time: F64) -> F64 {
  (tau * tone.ratio * @hertz + tone.drift) * time
}

fn engine_volume(time: F64) -> F64 { engine_level * min(time / engine_start_seconds, 1.0) }

pub fn Engine.drone(self, time: F64) -> F64 {
  throb = (tau * 4.0 * time).sin()
  var sum = 0.0
  for tone in engine_tones {
    sum += tone.level * (1.0 + tone.throb * throb) * @angle(tone, time).sin()
  }

  engine_volume(time) * sum
}
