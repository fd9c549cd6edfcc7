// How many beats a hammock that's let go from one side takes to swing through the middle 5 times,
// which is two and a quarter periods.
fn beats_for_five_passes(rope: Rope) -> Int {
  var hammock = Hammock { rope, offset: 100 * gap }, beats = 0, passes = 0
  while passes < 5 {
    next = hammock.swung(1)
    if (next.offset > 0) != (hammock.offset > 0) { passes += 1 }
    hammock = next
    beats += 1
  }

  beats
}

test "four times the rope takes twice as long, and a meter takes about four seconds" {
  expect beats_for_five_passes(25) == 36
  expect beats_for_five_passes(100) == 71
  expect beats_for_five_passes(400) == 142
}

test "a longer rope never swings more quickly" {
  for rope in shortest_rope..longest_rope {
    expect beats_for_five_passes(rope) <= beats_for_five_passes(rope + 1)
  }
}

// How many beats, with their fraction, a hammock that's pushed takes to come back to the middle.
fn half_period(rope: Rope) -> F64 {
  var hammock = Hammock { rope, speed: 10_000 * gap }, beats = 0.0
  loop {
    next = hammock.swung(1)
    if next.offset < 0 {
      return beats + F64(hammock.offset) / F64(hammock.offset - next.offset)
    }

    hammock = next
    beats += 1.0
  }
}

test "each centimeter of rope makes the swing slower" {
  for rope in shortest_rope..longest_rope { expect half_period(rope) < half_period(rope + 1) }
}

// Plays a deck with no empty places.
fn play_row(ropes: [Rope], pushes: [List<Int>]) -> List<Beat> {
  aboard = List.filled_by(ropes.size, i => Berth { sleeper: i, place: i, rope: ropes[i] })
  play(aboard, pushes.map(row => Cue { pushes: row }))
}

// Each bump as its beat and its left hammock.
fn bumps_of(beats: [Beat]) -> List<(Int, Int)> {
  var found = List<(Int, Int)>()
  for at, beat in beats {
    for bump in beat.bumps { found.push((at, bump.left)) }
  }

  found
}

test "a shove at either end travels down the row, one neighbor at a time" {
  ropes: List<Rope> = [100, 100, 100, 100, 100]
  from_bow = bumps_of(play_row(ropes, [[gap, 0, 0, 0, 0]]))
  expect from_bow.first_items(4).map(bump => bump.1) == [0, 1, 2, 3]
  from_stern = bumps_of(play_row(ropes, [[0, 0, 0, 0, -gap]]))
  expect from_stern.first_items(4).map(bump => bump.1) == [3, 2, 1, 0]
}

test "equal ropes that are pushed alike swing together, and unequal ones collide" {
  expect bumps_of(play_row([100, 100], [[gap, gap]])).is_empty()
  expect not bumps_of(play_row([100, 150], [[gap, gap]])).is_empty()
}

test "a small push wakes nobody else" {
  beats = play_row([100, 100], [[gap / 10, 0]])
  expect beats.any(beat => beat.offsets[0] > gap / 3)
  expect beats.all(beat => beat.offsets[1] == 0 and beat.bumps.is_empty())
}

type Push = Int where -10 * gap <= it <= 10 * gap

test "the deck is asleep within ten minutes of any push" (hammocks: List<(Rope, Push)>) {
  beats = play_row(hammocks.map(each => each.0), [hammocks.map(each => Int(each.1))])
  expect beats.size <= 600 * beats_per_second
}

test "after the last bump, the deck is asleep within half a minute" {
  beats = play_row([236, 171, 208, 142], [List.filled(4, each(gap / 4, gap / 2, gap))])
  (last_bump, _) = bumps_of(beats).last() else panic("they bump")
  expect beats.size - last_bump <= 30 * beats_per_second
}

test "a later push doesn't change the music before it" {
  first: List<List<Int>> = [[gap, gap, gap]]
  alone = play_row([90, 140, 200], first)
  with_more = play_row([90, 140, 200], first + List.filled(200, [0, 0, 0]) + first)
  expect with_more[..201] == alone[..201]
}

fn berth_at(place: Size) -> Berth { Berth { sleeper: place, place, rope: 100 } }

test "a newcomer waits for a hammock that's touching, over or past their place, and no other" {
  (place, side, room) = each((3, 1, gap), (1, -1, gap), (4, 1, 261_111), (0, -1, 261_111))
  beyond = each(-1, 0, 1, 9 * gap)
  swinger = Hammock { rope: 100, offset: side * (room + beyond), speed: 5 }
  var deck = Deck { berths: Frozen.of([berth_at(2)]), row: [swinger] }
  moves = deck.exchange([], [berth_at(place)])
  if beyond < 0 {
    expect moves == [Move { berth: berth_at(place), outcome: :boards }]
    expect deck.row.has(swinger) and deck.row.has(Hammock { rope: 100 })
  } else {
    expect moves.is_empty() and deck.row == [swinger] and deck.waiting == [berth_at(place)]
  }
}

test "a leave on the first beat with room still misses the boat" {
  var deck = Deck { berths: Frozen.of([]), row: [], waiting: [berth_at(0)] }
  expect deck.exchange([berth_at(0)], []) == [Move { berth: berth_at(0), outcome: :misses }]
  expect deck.row.is_empty() and deck.waiting.is_empty()
}

test "somebody who is waiting when the last swing dies still boards" {
  row: List<Hammock> = [Hammock { rope: 100, offset: gap }]
  var deck = Deck { berths: Frozen.of([berth_at(0)]), row, waiting: [berth_at(1)] }
  var quiet_beats: Size = 1_000_000  // So drowsy that one beat stops any swing.
  beats = settle(edit deck, edit quiet_beats)
  expect beats.map(beat => beat.offsets) == [[0], [0, 0]]
  expect beats[1].moves == [Move { berth: berth_at(1), outcome: :boards }]
}
