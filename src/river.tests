fn pushes_of(lines: Str) -> List<List<Int>> {
  trip = voyage.parse("deck C4~100 | D4~100 | E4~100\n{lines}")
  all_cues(trip).map(cue => cue.pushes_on(trip.first_berths()))
}

fn first_pushed(lines: Str) -> List<Int?> {
  [0, 1, 2].map(place => pushes_of(lines).find_where(row => row[place] != 0))
}

// How many beats a cause pushes the first hammock one way, and then the other, and so on.
fn half_waves(cause: Str) -> List<Int> {
  pushes = pushes_of("0:00 {cause} >>>>>").map(row => row[0]).filter(push => push != 0)
  pushes.chunks_by(push => push > 0).map(run => run.size)
}

test "each cause starts on time, and reaches the hammocks in its own way" {
  expect first_pushed("0:02 roll >") == [16, 16, 16]
  expect first_pushed("0:02 wake >") == [16, 20, 24]
  expect first_pushed("0:02 wake <") == [24, 20, 16]
  expect first_pushed("0:02 barge >>>>>") == [17, 22, 27]  // It swells from nothing.
  expect first_pushed("0:02 log >") == [16, none, none]
}

test "a roll heaves once, a wake is one wave, and a barge's waves shorten over 48 seconds" {
  expect half_waves("roll") == [12]
  expect half_waves("wake") == [14, 14]
  barge = half_waves("barge")
  expect pushes_of("0:00 barge >").size == 48 * 8 + 2 * 5  // It takes 5 beats to pass a hammock.
  expect barge.size == 23
  for i in 5..barge.size { expect barge[i] < barge[i - 5] }
}

test "arrows give the direction and the strength" {
  expect pushes_of("0:00 log >") == [[20_000, 0, 0]]
  expect pushes_of("0:00 log <<<") == [[0, 0, -60_000]]
}

test "lines add up in any order, as far as the boat can heel" {
  expect pushes_of("0:09 wake <\n0:01 barge >") == pushes_of("0:01 barge >\n0:09 wake <")
  expect pushes_of("0:00 log >\n0:00 log >>") == pushes_of("0:00 log >>>")
  expect pushes_of("0:00 log >>>>>\n".repeat(9)) == [[deck.hardest_push, 0, 0]]
  expect pushes_of("0:00 log <<<<<\n".repeat(3)) == [[0, 0, -200_000]]
}
