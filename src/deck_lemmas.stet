// The algebra behind the claim that every beat takes some energy away.
part of deck

// One hammock's energy without the division, in a scale that depends on its rope.
spec fn sweep(rope: Int, offset: Int, speed: Int) -> Int {
  4 * offset * offset + rope * speed * speed
}

proof fn midpoint_adds_nothing(
  rope: Rope,
  offset: Int,
  speed: Int,
  new_offset: Int,
  new_speed: Int,
) {
  require new_offset == ((rope - 1) * offset + rope * speed) / (rope + 1)
  require new_speed == ((rope - 1) * speed - 4 * offset) / (rope + 1)
  claim sweep(rope, new_offset, new_speed) <= sweep(rope, offset, speed)

  spec a = (rope - 1) * offset + rope * speed
  spec b = (rope - 1) * speed - 4 * offset
  spec scale = (rope + 1) * (rope + 1)
  division_rounds_inward(a, rope + 1)
  division_rounds_inward(b, rope + 1)
  prove sweep(rope, a, b) == scale * sweep(rope, offset, speed)
  prove scale * sweep(rope, new_offset, new_speed) <= sweep(rope, a, b)
}

proof fn division_rounds_inward(n: Int, divisor: Int) {
  require divisor > 0
  claim divisor * divisor * (n / divisor) * (n / divisor) <= n * n
}

proof fn fading_shrinks(rope: Rope, offset: Int, speed: Int, new_offset: Int, new_speed: Int) {
  require if offset == 0 { new_offset == 0 } else { new_offset * new_offset < offset * offset }
  require if speed == 0 { new_speed == 0 } else { new_speed * new_speed < speed * speed }
  claim (new_offset == 0 and new_speed == 0)
    or sweep(rope, new_offset, new_speed) < sweep(rope, offset, speed)
}

proof fn less_sweep_is_less_energy(less: Hammock, more: Hammock) {
  require less.rope == more.rope
  claim if sweep(less.rope, less.offset, less.speed) < sweep(more.rope, more.offset, more.speed) {
    energy(less) < energy(more)
  }

  claim if not more.is_still() { sweep(more.rope, more.offset, more.speed) > 0 }
}

proof fn nearer_is_lower(rope: Rope, near: Int, far: Int) {
  require 0 <= near <= far or far <= near <= 0
  claim height(rope, near) <= height(rope, far)
}
