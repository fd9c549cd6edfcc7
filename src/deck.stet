// The row of hammocks, and how it moves from one beat to the next.
//
// Everything here is a whole number, and every rounding is toward rest. That's why the deck can be
// proved to settle.
part deck_lemmas

pub const beats_per_second = 8

// The room between two neighbors who hang still. Offsets and speeds are measured against this.
pub const gap = 100_000

// In centimeters. The shortest still takes ten beats to swing there and back, so tiles can draw it.
pub const shortest_rope = 10
pub const longest_rope = 1000
pub type Rope = Int where shortest_rope <= it <= longest_rope

// Each beat, the air takes this share of a swing, and the hooks take a fixed amount more.
const air_divisor = 600
const offset_friction = 150
const speed_friction = 25

// The offset is how far it hangs from its place of rest, and the speed is in offset per beat. Both
// are positive toward the stern, which is the end of the row.
pub data Hammock { rope: Rope, offset: Int = 0, speed: Int = 0 }

pub fn Hammock.is_still(self) -> Bool { @offset == 0 and @speed == 0 }

// A pendulum's energy, scaled so that the smallest offset on the longest rope still counts.
spec fn energy(hammock: Hammock) -> Int {
  claim result >= 0

  height(hammock.rope, hammock.offset) + longest_rope * hammock.speed * hammock.speed
}

spec fn height(rope: Rope, offset: Int) -> Int {
  claim result >= 0

  4 * longest_rope * offset * offset / rope
}

fn fade(amount: Int, friction: Int) -> Int {
  require friction > 0
  claim if amount == 0 { result == 0 } else { result * result < amount * amount }

  left = amount - amount / air_divisor
  if left > 0 { max(left - friction, 0) } else { min(left + friction, 0) }
}

// One beat of a free swing. This is the midpoint rule for a pendulum, which adds no energy of its
// own. A rope of one meter takes about four seconds, which is half the speed of life.
fn Hammock.swung(self) -> Hammock {
  claim result.rope == @rope
  claim if @is_still() { result.is_still() } else { energy(result) < energy(self) }

  offset = ((@rope - 1) * @offset + @rope * @speed) / (@rope + 1)
  speed = ((@rope - 1) * @speed - 4 * @offset) / (@rope + 1)
  next = Hammock {
    rope: @rope,
    offset: fade(offset, offset_friction),
    speed: fade(speed, speed_friction),
  }

  proof midpoint_adds_nothing(@rope, @offset, @speed, offset, speed)
  proof fading_shrinks(@rope, offset, speed, next.offset, next.speed)
  proof less_sweep_is_less_energy(next, self)
  next
}
