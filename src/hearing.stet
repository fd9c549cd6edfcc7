// Two ways of listening to sine waves, which strike.stet chooses its pushes by. A `Spectrum` says
// roughly which way the sound is going at a frequency. A `Span` says how strong a note will be in
// both ears together, and so what a strike has to add.
import math { tau }
import vectors { Vec2, vec2 }
import ./deck { beats_per_second }
import ./sines { Point, Sine, on_circle, over, times, to_millihertz }

// The sum of the points at each frequency. It's asked about every wave that's struck, so it adds
// unisons up once, as they come.
pub type Spectrum { by_millihertz: Map<Int, Point> }

pub fn Spectrum.new(sounding: [Sine]) -> Spectrum {
  var spectrum = Spectrum { by_millihertz: Map() }
  for sine in sounding { spectrum.add(sine) }
  spectrum
}

pub fn Spectrum.add(edit self, sine: Sine) {
  @by_millihertz.get_or_insert(to_millihertz(sine.hertz), Vec2.zero()) += sine.point
}

// How fast the sound is rising around a frequency. A beat is too short to tell close frequencies
// apart, so each wave counts by its mean x over the next beat, as it drifts against this frequency.
pub fn Spectrum.slope(self, millihertz: Int) -> F64 {
  var slope = 0.0
  for other, point in @by_millihertz {
    drift = tau * F64(other - millihertz) / F64(1000 * beats_per_second)
    slope += if other == millihertz {
      point.x
    } else {
      (point.x * drift.sin() + point.y * (drift.cos() - 1.0)) / drift
    }
  }

  slope
}

// A time to listen for, from the moment of a strike. A tapered one is a Hann window.
pub data Span { seconds: F64, is_tapered: Bool }

// A span needs this many of a note's cycles to tell it from the notes beside it.
const fewest_cycles = 24.0

// A note has to be stronger over each of these. The first is the bump's own beat, in which a low
// note blends with those beside it. The others tell it from them.
pub fn spans_for(hertz: F64) -> List<Span> {
  lengths = [0.5, 1.0, 2.0].filter(seconds => seconds * hertz >= fewest_cycles)
  beat = Span { seconds: 1.0 / F64(beats_per_second), is_tapered: false }
  [beat] + lengths.map(seconds => Span { seconds, is_tapered: true })
}

// What a sine's point is multiplied by on average, as it dies away and drifts against a frequency.
fn Span.weight(self, sine: Sine, hertz: F64) -> Point {
  rate = vec2(-1.0 / sine.seconds, tau * (sine.hertz - hertz)).scale(@seconds)
  mean = over(on_circle(rate.y).scale(rate.x.exp()) - vec2(1.0, 0.0), rate)
  if not @is_tapered { return mean }
  over(mean.scale(tau * tau), times(rate, rate) + vec2(tau * tau, 0.0))
}

// What each ear hears at one frequency.
data Heard { left: Point, right: Point }

fn Heard.power(self) -> F64 { @left.dot(@left) + @right.dot(@right) }

fn Span.hear(self, sines: [Sine], hertz: F64) -> Heard {
  var heard = Heard { left: Vec2.zero(), right: Vec2.zero() }
  for sine in sines {
    point = times(sine.point, @weight(sine, hertz))
    heard.left += point.scale(sine.share.left)
    heard.right += point.scale(sine.share.right)
  }

  heard
}

// A push has to add `shortfall` to the square of this point's length.
pub data Goal { point: Point, shortfall: F64 }

// A note has to gain at least half the power that `strike` would have in silence. That's counted
// from what was `ringing` before this beat, so it makes up for whatever the beat has `added`
// against it.
pub fn Span.goal(self, strike: Sine, ringing: [Sine], added: [Sine]) -> Goal {
  before = @hear(ringing, strike.hertz)
  change = @hear(added, strike.hertz)
  now = Heard { left: before.left + change.left, right: before.right + change.right }
  weight = @weight(strike, strike.hertz).x
  gained = (now.power() - before.power()) / (weight * weight)
  Goal {
    point: (now.left.scale(strike.share.left) + now.right.scale(strike.share.right)).scale(
      1.0 / weight
    ),
    shortfall: max(strike.point.dot(strike.point) / 2.0 - gained, 0.0),
  }
}
