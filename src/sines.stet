// Every sound here is a sum of sine waves. Each is a point that circles the origin, and the point's
// height is the sound.
import vectors { Vec2, vec2 }

// These are multiplied and divided as complex numbers.
pub type Point = Vec2<F64>

// This runs for every sample of every wave, and a test's build wouldn't inline it unasked.
pub inline fn times(a: Point, b: Point) -> Point {
  vec2(a.x * b.x - a.y * b.y, a.x * b.y + a.y * b.x)
}

pub fn over(a: Point, b: Point) -> Point { times(a, vec2(b.x, -b.y)).scale(1.0 / b.dot(b)) }

pub fn on_circle(angle: F64) -> Point { vec2(angle.cos(), angle.sin()) }

pub data Stereo { left: F64, right: F64 }

// A wave at one moment. It takes `seconds` to fall to about a third.
pub data Sine { hertz: F64, seconds: F64, point: Point, share: Stereo }

// Waves count as having one frequency if this is the same.
pub fn to_millihertz(hertz: F64) -> Int {
  (1000.0 * hertz).round().to_int() else panic("a frequency is finite")
}
