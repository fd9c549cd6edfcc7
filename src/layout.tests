import ./piece

test "two touches in a row of three lie side by side" {
  berths = Frozen.of(List.filled_by(3, i => deck.Berth { sleeper: i, place: i, rope: 100 }))
  bumps: List<deck.Bump> = [deck.Bump { left: 0, force: 1 }, deck.Bump { left: 1, force: 1 }]
  expect gold_ys(Beat { berths, offsets: [gap, 0, -gap], bumps }) == [47, 69]
}

test "a neighbor who swings into a leaver's place keeps clear of their last tile" {
  berths = List.filled_by(2, i => Berth { sleeper: i, place: i, rope: 100 })
  before = Beat { berths: Frozen.of(copy berths), offsets: [0, 0], bumps: [] }
  (offset, expected) = each((gap, 18.0), (2 * gap, 36.0), (3 * gap, 0.0))
  after = Beat {
    berths: Frozen.of(copy berths[..1]),
    offsets: [offset],
    bumps: [],
    moves: [deck.Move { berth: berths[1], outcome: :leaves }],
  }

  expect berths.map(berth => Seam(before, after).y(berth)) == [expected, 58.0]
}

test "the widest swing stays inside its panel" {
  row = each("C4~1000 | D4~10 | E4~300", "- | C4~1000 | - | E4~300 | -")
  trip = voyage.parse("deck {row}\n0:00 roll >>>>>\n0:09 log <<<<<")
  beats = piece.sail(trip)
  frame = frame_for(trip, beats)
  for beat in beats {
    for i, berth in beat.berths.value {
      y = ribbon_y(berth.place, beat.offsets[i]) - frame.top
      expect ribbon_width <= y <= frame.height - ribbon_width
    }
  }
}
