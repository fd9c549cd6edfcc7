// Works out how strong a note is going to sound in both ears together, from the waves that are
// ringing, and so what a strike has to add to make it stronger.
import math { tau }
import vectors { Vec2, vec2 }
import ./deck { beats_per_second }
import ./sines { Point, Sine, on_circle, over, times }

// A time to listen for, from the moment of a strike. A tapered one is a Hann window.
pub data Span { seconds: F64, is_tapered: Bool }

// A note has to be stronger over each of these. The first is the bump's own beat, in which a low
// note blends with those beside it. The others tell it from them, given enough of its cycles.
pub fn spans_for(hertz: F64) -> List<Span> {
  lengths = [0.5, 1.0, 2.0].filter(seconds => seconds * hertz >= 24.0)
  beat = Span { seconds: 1.0 / F64(beats_per_second), is_tapered: false }
  [beat] + lengths.map(seconds => Span { seconds, is_tapered: true })
}

// What a sine's point is multiplied by on average, as it dies away and drifts against a frequency.
fn Span.weight(self, sine: Sine, hertz: F64) -> Point {
  rate = vec2(-1.0 / sine.seconds, tau * (sine.hertz - hertz)).scale(@seconds)
  mean = over(on_circle(rate.y).scale(rate.x.exp()) - vec2(1.0, 0.0), rate)
  if not @is_tapered { return mean }
  over(mean.scale(tau * tau), times(rate, rate) + vec2(tau * tau, 0.0))
}

// What each ear hears at one frequency.
data Heard { left: Point, right: Point }

fn Heard.power(self) -> F64 { @left.dot(@left) + @right.dot(@right) }

fn Span.hear(self, sines: [Sine], hertz: F64) -> Heard {
  var heard = Heard { left: Vec2.zero(), right: Vec2.zero() }
  for sine in sines {
    point = times(sine.point, @weight(sine, hertz))
    heard.left += point.scale(sine.share.left)
    heard.right += point.scale(sine.share.right)
  }

  heard
}

// A push has to add `shortfall` to the square of this point's length.
pub data Goal { point: Point, shortfall: F64 }

// The least push in one direction that reaches the goal.
pub fn Goal.push(self, direction: Point) -> F64 {
  along = @point.dot(direction)
  (along * along + @shortfall).sqrt() - along
}

// A note has to gain at least half the power that `strike` would have in silence. That's counted
// from what was `ringing` before this beat, so it makes up for whatever the beat has `added`
// against it.
pub fn Span.goal(self, strike: Sine, ringing: [Sine], added: [Sine]) -> Goal {
  before = @hear(ringing, strike.hertz)
  change = @hear(added, strike.hertz)
  now = Heard { left: before.left + change.left, right: before.right + change.right }
  weight = @weight(strike, strike.hertz).x
  gained = (now.power() - before.power()) / (weight * weight)
  Goal {
    point: (now.left.scale(strike.share.left) + now.right.scale(strike.share.right)).scale(
      1.0 / weight
    ),
    shortfall: max(strike.point.dot(strike.point) / 2.0 - gained, 0.0),
  }
}
