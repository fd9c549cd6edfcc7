// How many beats a hammock that's let go from one side takes to swing through the middle 5 times,
// which is two and a quarter periods.
fn beats_for_five_passes(rope: Rope) -> Int {
  var hammock = Hammock { rope, offset: 100 * gap }, beats = 0, passes = 0
  while passes < 5 {
    next = hammock.swung()
    if (next.offset > 0) != (hammock.offset > 0) { passes += 1 }
    hammock = next
    beats += 1
  }

  beats
}

test "four times the rope takes twice as long, and a meter takes about four seconds" {
  expect beats_for_five_passes(25) == 36
  expect beats_for_five_passes(100) == 71
  expect beats_for_five_passes(400) == 142
}

test "a longer rope never swings more quickly" {
  for rope in shortest_rope..longest_rope {
    expect beats_for_five_passes(rope) <= beats_for_five_passes(rope + 1)
  }
}
