import ./voyage

fn pushes_of(lines: Str) -> List<List<Int>> {
  all_pushes(voyage.parse("deck C4~100 | D4~100 | E4~100\n{lines}").rockings, 3)
}

fn first_pushed(lines: Str) -> List<Int?> {
  [0, 1, 2].map(place => pushes_of(lines).find_where(row => row[place] != 0))
}

test "each cause starts on time, and reaches the hammocks in its own way" {
  expect first_pushed("0:02 roll >") == [16, 16, 16]
  expect first_pushed("0:02 wake >") == [16, 20, 24]
  expect first_pushed("0:02 wake <") == [24, 20, 16]
  expect first_pushed("0:02 barge >>>>>") == [17, 22, 27]  // It swells from nothing.
  expect first_pushed("0:02 log >") == [16, none, none]
}

test "arrows give the direction and the strength" {
  expect pushes_of("0:00 log >") == [[20_000, 0, 0]]
  expect pushes_of("0:00 log <<<") == [[0, 0, -60_000]]
}

test "lines add up in any order, as far as the boat can heel" {
  expect pushes_of("0:09 wake <\n0:01 barge >") == pushes_of("0:01 barge >\n0:09 wake <")
  expect pushes_of("0:00 log >\n0:00 log >>") == pushes_of("0:00 log >>>")
  expect pushes_of("0:00 log >>>>>\n".repeat(9)) == [[hardest_push, 0, 0]]
}

test "on a calm river nobody stirs" {
  beats = sail(voyage.parse("deck C4~100 | D4~50"))
  expect beats == List.filled(32, Beat { offsets: [0, 0], bumps: [] })
}

test "the last swing dies away to nothing, and the piece ends four seconds later" {
  line = "0:01 {each(Cause.all).name} {each(">", "<<<<<")}"
  beats = sail(voyage.parse("deck C4~{each(10, 100, 1000)} | D4~150\n{line}"))
  last_stir = beats.find_last_where(beat => beat.offsets != [0, 0]) else panic("they stir")
  expect beats[last_stir].offsets.all(offset => offset.abs() < deck.gap / 20)

  // A hammock can be back at its place of rest for a few beats before its speed is gone too.
  expect 32 < beats.size - 1 - last_stir <= 40
}

test "one barge builds a dozen sleepers into a long peal, which dies away" {
  sleepers = List.filled_by(12, place => "C4~{220 - 13 * place}").join("|")
  beats = sail(voyage.parse("deck {sleepers}\n0:00 barge >>>"))
  bumps_in = beats.chunks(10 * deck.beats_per_second).map(ten => ten.sum(beat => beat.bumps.size))
  expect bumps_in[0] < bumps_in[1] < bumps_in[2]
  expect bumps_in[4] > 10 and bumps_in.last() == 0
  for left in 0..11 {
    expect beats.any(beat => beat.bumps.any(bump => bump.left == left))
  }
}

test "the deck settles within ten minutes of the worst pounding" {
  (rope, seconds_apart) = each((10, 1), (100, 4), (1000, 12))
  var text = "deck C4~{rope} | D4~{rope}\n"
  for count in 0..100 {
    text += "{voyage.format_time(count * seconds_apart * 8)} roll >>>>>\n".repeat(30)
  }

  expect sail(voyage.parse(text)).size < (100 * seconds_apart + 600) * deck.beats_per_second
}
