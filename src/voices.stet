// What a sleeper sounds like: a set of sine waves that ring when they're struck, and die away.
import math { tau }
import vectors { Vec2 }
import ./pitch { Key }
import ./sines { Point, Sine, Stereo, on_circle, times, to_millihertz }
import ./voyage { Voice }

pub const sample_rate = 48_000

// `ratio` is to the note's frequency, and `seconds` is how long it takes to fall to about a third,
// for middle C.
data Partial { ratio: F64, level: F64, seconds: F64 }

fn partials(voice: Voice) -> List<Partial> {
  // Two ratios that are nearly the same shimmer. They can also cancel, so the note itself has one.
  // It comes first.
  rows: List<(F64, F64, F64)> = match voice {
    :bell => [
      (1.0, 0.90, 2.8),
      (0.5, 0.16, 3.4),
      (2.003, 0.16, 2.2),
      (2.0, 0.42, 1.7),
      (3.01, 0.26, 0.9),
      (4.17, 0.15, 0.45),
      (5.43, 0.10, 0.25),
      (6.8, 0.06, 0.12),
    ]
    :gong => [
      (1.0, 1.00, 4.0),
      (0.5, 0.22, 4.0),
      (1.995, 0.30, 3.2),
      (2.01, 0.40, 2.4),
      (2.98, 0.24, 1.6),
      (3.52, 0.12, 0.9),
      (4.96, 0.12, 0.7),
      (7.3, 0.06, 0.3),
    ]
    :marimba => [(1.0, 1.25, 0.9), (2.0, 0.06, 0.3), (3.99, 0.42, 0.2), (9.9, 0.12, 0.05)]
  }

  rows.map(((ratio, level, seconds)) => Partial { ratio, level, seconds })
}

// A sine wave that's played a sample at a time. Each sample multiplies its point by `turn`, so that
// it spirals in. `level` is how far a strike at full loudness pushes it from rest.
pub data Wave { point: Point = Vec2.zero(), turn: Point, level: F64, millihertz: Int, seconds: F64 }

fn Wave.new(hertz: F64, level: F64, seconds: F64) -> Wave {
  angle = tau * hertz / F64(sample_rate)
  shrink = (-1.0 / (seconds * F64(sample_rate))).exp()
  millihertz = to_millihertz(hertz)
  Wave { turn: on_circle(angle).scale(shrink), level, millihertz, seconds }
}

pub fn Wave.sine(self, point: Point, share: Stereo) -> Sine {
  Sine { hertz: F64(@millihertz) / 1000.0, seconds: @seconds, point, share }
}

// Moves on by a sample, and returns it.
fn Wave.advance(edit self) -> F64 {
  @point = times(@point, @turn)
  @point.y
}

// The first wave is the note itself. Where a strike makes its height jump, which would click,
// `attack` takes that back and lets it in over a few milliseconds.
pub type Chime { pub readonly waves: List<Wave>, attack: Wave, pub readonly share: Stereo }

pub fn Chime.new(voice: Voice, key: Key, share: Stereo) -> Chime {
  hertz = pitch.hertz(key)
  sustain = (pitch.hertz(60) / hertz).pow(0.3)
  tones = partials(voice)
    .filter(partial => partial.ratio * hertz < 0.45 * F64(sample_rate))
    .map(partial => Wave(partial.ratio * hertz, partial.level, partial.seconds * sustain))

  // The knock of the bump is over within a beat, so each one stands out from a note that's ringing.
  // A low note is slow to speak, so it knocks harder.
  knock = max(sustain, 1.0)
  waves = tones + [Wave(1730.0, 0.2 * knock, 0.012), Wave(3370.0, 0.14 * knock, 0.006)]
  Chime { waves, attack: Wave(hertz, 0.0, 0.003), share }
}

// What's ringing now.
pub fn Chime.sines(self) -> List<Sine> { @waves.map(wave => wave.sine(wave.point, @share)) }

// Moves one wave's point, and returns what that adds to the sound.
pub fn Chime.push(edit self, index: Size, push: Point) -> Sine {
  @waves[index].point += push
  @attack.point.y -= push.y
  @waves[index].sine(push, @share)
}

fn Wave.is_silent(self) -> Bool { @point.x == 0.0 and @point.y == 0.0 }

pub fn Chime.is_silent(self) -> Bool { @waves.all(wave => wave.is_silent()) }

// This is far below what 16 bits can hold, and it keeps the waves away from slow, tiny floats.
fn Wave.stop_if_faint(edit self) {
  if @point.x.abs() + @point.y.abs() < 1e-6 { @point = Vec2.zero() }
}

// Fills `samples` with what comes next.
pub fn Chime.ring(edit self, edit samples: [F64]) {
  for edit sample in samples {
    var sum = 0.0
    for edit wave in @waves { sum += wave.advance() }
    sample = sum
  }

  if not @attack.is_silent() {
    for edit sample in samples { sample += @attack.advance() }
  }

  for edit wave in @waves { wave.stop_if_faint() }
  @attack.stop_if_faint()
}
