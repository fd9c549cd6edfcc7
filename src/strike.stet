// How a bump strikes a chime. A strike pushes each of the chime's waves, and a push the wrong way
// could cancel something that's still sounding, whether in this chime, another or the engine. Then
// the bump would be lost. So:
//
// 1. Each wave's usual push goes the way that the whole sound is already going at its frequency.
//    That's all that an overtone gets.
// 2. That way may be set by a louder note nearby, and go against this one. So the note itself also
//    has goals, which say how much stronger it has to be. If its usual push doesn't reach them, it
//    gets the gentlest push that does, in any direction.
import math { tau }
import vectors { vec2 }
import ./hearing { Goal, Spectrum }
import ./motor { Engine }
import ./sines { Point, Sine, on_circle }
import ./voices { Chime, Wave }

// Everything that's sounding at the start of a beat, while its strikes are made.
pub type Din {
  engine: Engine,
  time: F64,
  ringing: List<Sine>,  // The chimes' waves before this beat.
  added: List<Sine>,    // What this beat's strikes have added so far.
  spectrum: Spectrum,   // The running total of those and the engine.
}

pub fn Din.new(chimes: [Chime], engine: Engine, time: F64) -> Din {
  ringing = chimes.flat_map(chime => chime.sines())
  spectrum = Spectrum(ringing + engine.sines(time, motor.volume_at(time)))
  Din { engine, time, ringing, added: [], spectrum }
}

// Strikes every wave but the note itself.
pub fn Din.strike_overtones(edit self, edit chime: Chime, loudness: F64) {
  for i in 1..chime.waves.size {
    direction = @usual_direction(chime.waves[i])
    @add(chime.push(i, direction.scale(usual_push(chime.waves[i], loudness, direction))))
  }
}

// A note that can't take its usual push tries this many directions, evenly spread around a circle.
const direction_count = 16

const directions: List<Point> =
  List.filled_by(direction_count, i => on_circle(tau * F64(i) / F64(direction_count)))

// Makes the note itself stronger.
pub fn Din.strike_note(edit self, edit chime: Chime, loudness: F64) {
  note = chime.waves[0]
  goals = @goals(note.sine(vec2(loudness * note.level, 0.0), chime.share))
  var direction = @usual_direction(note)
  if enough_push(note, loudness, direction, goals) > usual_push(note, loudness, direction) {
    direction = directions.min_by(other => enough_push(note, loudness, other, goals))
      else panic("there are directions")
  }

  @add(chime.push(0, direction.scale(enough_push(note, loudness, direction, goals))))
}

fn Din.add(edit self, sine: Sine) {
  @added.push(sine)
  @spectrum.add(sine)
}

// The way that the din is already going at a wave's frequency. It doesn't move the wave's height.
fn Din.usual_direction(self, wave: Wave) -> Point {
  vec2(if @spectrum.slope(wave.millihertz) < 0.0 { -1.0 } else { 1.0 }, 0.0)
}

// What a strike has to reach for its note to be stronger, over each span of listening.
fn Din.goals(self, strike: Sine) -> List<Goal> {
  ringing = near(@ringing, strike.hertz)
  added = near(@added, strike.hertz)
  hearing.spans_for(strike.hertz).map(span => {
    drone = @engine.sines(@time, motor.volume_at(@time + span.seconds / 2.0))
    span.goal(strike, drone + copy ringing, added)
  })
}

// Farther off than this, a wave counts for a few hundredths at most, even within one beat.
const nearby_hertz = 100.0

fn near(sounding: [Sine], hertz: F64) -> List<Sine> {
  sounding.filter(sine => (sine.hertz - hertz).abs() < nearby_hertz)
}

// The push that adds `gain` to the square of a point's length, if the point is already this far
// `along` the push's direction.
fn push_to_gain(gain: F64, along: F64) -> F64 { (along * along + gain).sqrt() - along }

// A strike adds its energy to a wave, so it pushes less on one that's already going that way.
fn usual_push(wave: Wave, loudness: F64, direction: Point) -> F64 {
  from_rest = loudness * wave.level
  push_to_gain(from_rest * from_rest, along: max(wave.point.dot(direction), 0.0))
}

// The usual push, or more if that's what it takes to reach every goal.
fn enough_push(wave: Wave, loudness: F64, direction: Point, goals: [Goal]) -> F64 {
  var push = usual_push(wave, loudness, direction)
  for goal in goals {
    push = max(push, push_to_gain(goal.shortfall, along: goal.point.dot(direction)))
  }

  push
}
