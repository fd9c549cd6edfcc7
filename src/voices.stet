// What a sleeper sounds like: a set of sine waves that ring when they're struck, and die away.
import math { tau }
import vectors { Vec2, vec2 }
import ./deck { beats_per_second }
import ./hearing { Goal }
import ./motor { Engine }
import ./pitch { Key }
import ./sines { Point, Sine, Stereo, on_circle, times }
import ./voyage { Voice }

pub const sample_rate = 48_000

// `ratio` is to the note's frequency, and `seconds` is how long it takes to fall to about a third,
// for middle C.
data Partial { ratio: F64, level: F64, seconds: F64 }

fn partials(voice: Voice) -> List<Partial> {
  // Two ratios that are nearly the same shimmer. They can also cancel, so the note itself has one.
  // It comes first.
  rows: List<(F64, F64, F64)> = match voice {
    :bell => [
      (1.0, 0.90, 2.8),
      (0.5, 0.16, 3.4),
      (2.003, 0.16, 2.2),
      (2.0, 0.42, 1.7),
      (3.01, 0.26, 0.9),
      (4.17, 0.15, 0.45),
      (5.43, 0.10, 0.25),
      (6.8, 0.06, 0.12),
    ]
    :gong => [
      (1.0, 1.00, 4.0),
      (0.5, 0.22, 4.0),
      (1.995, 0.30, 3.2),
      (2.01, 0.40, 2.4),
      (2.98, 0.24, 1.6),
      (3.52, 0.12, 0.9),
      (4.96, 0.12, 0.7),
      (7.3, 0.06, 0.3),
    ]
    :marimba => [(1.0, 1.25, 0.9), (2.0, 0.06, 0.3), (3.99, 0.42, 0.2), (9.9, 0.12, 0.05)]
  }

  rows.map(((ratio, level, seconds)) => Partial { ratio, level, seconds })
}

// A sine wave that's played a sample at a time. Each sample multiplies its point by `turn`, so that
// it spirals in.
type Wave { point: Point = Vec2.zero(), turn: Point, level: F64, millihertz: Int, seconds: F64 }

fn to_millihertz(hertz: F64) -> Int {
  (1000.0 * hertz).round().to_int() else panic("a frequency is finite")
}

fn Wave.new(hertz: F64, level: F64, seconds: F64) -> Wave {
  angle = tau * hertz / F64(sample_rate)
  shrink = (-1.0 / (seconds * F64(sample_rate))).exp()
  millihertz = to_millihertz(hertz)
  Wave { turn: on_circle(angle).scale(shrink), level, millihertz, seconds }
}

fn Wave.sine(self, point: Point, share: Stereo) -> Sine {
  Sine { hertz: F64(@millihertz) / 1000.0, seconds: @seconds, point, share }
}

// Moves on by a sample, and returns it.
fn Wave.advance(edit self) -> F64 {
  @point = times(@point, @turn)
  @point.y
}

// The first wave is the note itself. Where a strike makes its height jump, which would click,
// `attack` takes that back and lets it in over a few milliseconds.
pub type Chime { waves: List<Wave>, attack: Wave, pub readonly share: Stereo }

pub fn Chime.new(voice: Voice, key: Key, share: Stereo) -> Chime {
  hertz = pitch.hertz(key)
  sustain = (pitch.hertz(60) / hertz).pow(0.3)
  tones = partials(voice)
    .filter(partial => partial.ratio * hertz < 0.45 * F64(sample_rate))
    .map(partial => Wave(partial.ratio * hertz, partial.level, partial.seconds * sustain))

  // The knock of the bump is over within a beat, so each one stands out from a note that's ringing.
  // A low note is slow to speak, so it knocks harder.
  knock = max(sustain, 1.0)
  waves = tones + [Wave(1730.0, 0.2 * knock, 0.012), Wave(3370.0, 0.14 * knock, 0.006)]
  Chime { waves, attack: Wave(hertz, 0.0, 0.003), share }
}

// Everything that's sounding at the start of a beat. `by_millihertz` is the sum of all the waves'
// points at each frequency. The chimes' are also kept apart, as what was ringing and what the
// beat's strikes have added.
pub type Din {
  by_millihertz: Map<Int, Point> = Map(),
  ringing: List<Sine> = [],
  added: List<Sine> = [],
  engine: Engine,
  time: F64,
}

pub fn Din.new(chimes: [Chime], engine: Engine, time: F64) -> Din {
  var din = Din { engine, time }
  for chime in chimes {
    for wave in chime.waves { din.ringing.push(wave.sine(wave.point, chime.share)) }
  }

  for sine in din.ringing + engine.sines(time, motor.volume_at(time)) { din.sum(sine) }
  din
}

fn Din.sum(edit self, sine: Sine) {
  @by_millihertz.get_or_insert(to_millihertz(sine.hertz), Vec2.zero()) += sine.point
}

// What a strike has to reach for its note to be stronger, over each span of listening.
fn Din.goals(self, strike: Sine) -> List<Goal> {
  ringing = near(@ringing, strike.hertz)
  added = near(@added, strike.hertz)
  hearing.spans_for(strike.hertz).map(span => {
    drone = @engine.sines(@time, motor.volume_at(@time + span.seconds / 2.0))
    span.goal(strike, drone + copy ringing, added)
  })
}

// Farther off than this, a wave counts for a few hundredths at most, even within one beat.
fn near(sines: [Sine], hertz: F64) -> List<Sine> {
  sines.filter(sine => (sine.hertz - hertz).abs() < 100.0)
}

// How fast the sound is rising around a frequency. A beat is too short to tell close frequencies
// apart, so each wave counts by its mean x over the next beat, as it drifts against this frequency.
fn Din.slope(self, millihertz: Int) -> F64 {
  var slope = 0.0
  for other, point in @by_millihertz {
    drift = tau * F64(other - millihertz) / F64(1000 * beats_per_second)
    slope += if other == millihertz {
      point.x
    } else {
      (point.x * drift.sin() + point.y * (drift.cos() - 1.0)) / drift
    }
  }

  slope
}

// The way that the din is already going at a wave's frequency, which doesn't move the wave's
// height. A push the other way could cancel something that's still sounding, whether in this chime,
// another or the engine, and the bump would be lost.
fn Din.direction(self, wave: Wave) -> Point {
  vec2(if @slope(wave.millihertz) < 0.0 { -1.0 } else { 1.0 }, 0.0)
}

// A strike adds its energy to a wave, so it pushes less on one that's already going that way.
fn Wave.usual_push(self, loudness: F64, direction: Point) -> F64 {
  added = loudness * @level
  along = max(@point.dot(direction), 0.0)
  (along * along + added * added).sqrt() - along
}

fn Chime.push(edit self, index: Size, push: Point, edit din: Din) {
  edit wave = @waves[index]
  wave.point += push
  @attack.point.y -= push.y
  sine = wave.sine(push, @share)
  din.sum(sine)
  din.added.push(sine)
}

// Strikes every wave but the note itself.
pub fn Chime.strike_overtones(edit self, loudness: F64, edit din: Din) {
  for i in 1..@waves.size {
    direction = din.direction(@waves[i])
    @push(i, direction.scale(@waves[i].usual_push(loudness, direction)), edit din)
  }
}

const directions: List<Point> = List.filled_by(16, i => on_circle(tau * F64(i) / 16.0))

// Makes the note stronger. The din's direction may be set by a louder note nearby, and go against
// this one, so if the usual push isn't enough, it takes the gentlest that is.
pub fn Chime.strike_note(edit self, loudness: F64, edit din: Din) {
  note = @waves[0]
  goals = din.goals(note.sine(vec2(loudness * note.level, 0.0), @share))
  var direction = din.direction(note)
  if note.enough_push(loudness, direction, goals) > note.usual_push(loudness, direction) {
    direction = directions.min_by(other => note.enough_push(loudness, other, goals))
      else panic("there are directions")
  }

  @push(0, direction.scale(note.enough_push(loudness, direction, goals)), edit din)
}

fn Wave.enough_push(self, loudness: F64, direction: Point, goals: [Goal]) -> F64 {
  var push = @usual_push(loudness, direction)
  for goal in goals { push = max(push, goal.push(direction)) }
  push
}

fn Wave.is_silent(self) -> Bool { @point.x == 0.0 and @point.y == 0.0 }

pub fn Chime.is_silent(self) -> Bool { @waves.all(wave => wave.is_silent()) }

// This is far below what 16 bits can hold, and it keeps the waves away from slow, tiny floats.
fn Wave.stop_if_faint(edit self) {
  if @point.x.abs() + @point.y.abs() < 1e-6 { @point = Vec2.zero() }
}

// Fills `samples` with what comes next.
pub fn Chime.ring(edit self, edit samples: [F64]) {
  for edit sample in samples {
    var sum = 0.0
    for edit wave in @waves { sum += wave.advance() }
    sample = sum
  }

  if not @attack.is_silent() {
    for edit sample in samples { sample += @attack.advance() }
  }

  for edit wave in @waves { wave.stop_if_faint() }
  @attack.stop_if_faint()
}
