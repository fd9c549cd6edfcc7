// Where the ribbons and the gold tiles lie in one beat's column of the score, in pixels.
import ./deck { Beat, Berth, gap, is_honest }

// A ribbon's width with its borders, which is also a gold tile's height.
pub const ribbon_width = 22

// The water between two ribbons at rest. It stands for the deck's `gap`.
const room = 36

// The middle of a ribbon, measured down from where the first one rests.
pub fn ribbon_y(place: Int, offset: Int) -> Int {
  claim result == exact_y(place, offset)

  place * (ribbon_width + room) + (offset * room).floor_div(gap)
}

pub spec fn exact_y(place: Int, offset: Int) -> Int {
  place * (ribbon_width + room) + (offset * room).floor_div(gap)
}

// The middle of the ribbon of a beat's sleeper, counting those aboard from the bow.
pub spec fn y_in(beat: Beat, i: Int) -> Int {
  require 0 <= i < min(beat.berths.value.size, beat.offsets.size)

  exact_y(beat.berths.value[i].place, beat.offsets[i])
}

// In each column, the ribbons lie in the deck's order, with the bow at the top.
pub proof fn ribbons_keep_their_order(beat: Beat, upper: Int, lower: Int) {
  require is_honest(beat), 0 <= upper <= lower < beat.offsets.size
  claim y_in(beat, upper) + (lower - upper) * ribbon_width <= y_in(beat, lower)

  if upper < lower { ribbons_keep_their_order(beat, upper, lower - 1) }
}

// The middle of a sleeper's ribbon halfway along a beat's column, or none if they aren't aboard.
pub fn find_ribbon(beat: Beat, berth: Berth) -> Int? {
  i = beat.berths.value.partition_point(other => other.place < berth.place)
  if beat.berths.value.get(i) == berth { ribbon_y(berth.place, beat.offsets[i]) } else { none }
}

// Where two columns meet. Each ribbon has gone `share` of the way from one beat to the next.
pub type Seam { before: read Beat, after: read Beat, share: F64 }

// That's halfway, unless a neighbor would run into a leaver's last tile. Then everybody waits.
pub fn Seam.new(before: Beat, after: Beat) -> Seam {
  halfway = Seam { before, after, share: 0.5 }
  if after.moves.is_empty() { return halfway }

  ys = before.berths.value.map(berth => halfway.y(berth))
  for i in 1..ys.size {
    if ys[i] - ys[i - 1] < F64(ribbon_width) { return Seam { before, after, share: 0.0 } }
  }

  halfway
}

// The middle of a ribbon at the seam. A newcomer starts at rest, and a leaver stops where they
// were.
pub fn Seam.y(self, berth: Berth) -> F64 {
  from = find_ribbon(@before, berth) else ribbon_y(berth.place, 0)
  to = find_ribbon(@after, berth) else from
  F64(from) + @share * F64(to - from)
}

// The middles of a beat's gold tiles.
pub fn gold_ys(beat: Beat) -> List<Int> {
  proved require is_honest(beat)

  // Each bump has one tile, which lies just where the edges of its two ribbons meet. The room
  // across an empty place is rounded down, so there the lower ribbon may be drawn a pixel farther
  // off.
  claim result.size == beat.bumps.size
  claim every i, bump in beat.bumps {
    is_side_by_side =
      beat.berths.value[bump.left].place + 1 == beat.berths.value[bump.left + 1].place
    slack = y_in(beat, bump.left + 1) - ribbon_width / 2 - result[i]
    result[i] == y_in(beat, bump.left) + ribbon_width / 2
      and (slack == 0 or (slack == 1 and not is_side_by_side))
  }

  // No tile covers any part of another.
  claim every i in 0..result.size {
    every j in 0..i { result[j] + ribbon_width <= result[i] }
  }

  prove every lower in 0..beat.offsets.size {
    every upper in 0..lower { y_in(beat, upper) + ribbon_width <= y_in(beat, lower) }
  } by {
    ribbons_keep_their_order(beat, upper, lower)
  }

  beat.bumps.map(
    bump => ribbon_y(beat.berths.value[bump.left].place, beat.offsets[bump.left]) + ribbon_width / 2
  )
}

test "two touches in a row of three lie side by side" {
  berths = Frozen.of(List.filled_by(3, i => deck.Berth { sleeper: i, place: i, rope: 100 }))
  bumps: List<deck.Bump> = [deck.Bump { left: 0, force: 1 }, deck.Bump { left: 1, force: 1 }]
  expect gold_ys(Beat { berths, offsets: [gap, 0, -gap], bumps }) == [47, 69]
}

test "a neighbor who swings into a leaver's place keeps clear of their last tile" {
  berths = List.filled_by(2, i => Berth { sleeper: i, place: i, rope: 100 })
  before = Beat { berths: Frozen.of(copy berths), offsets: [0, 0], bumps: [] }
  (offset, expected) = each((gap, 18.0), (2 * gap, 36.0), (3 * gap, 0.0))
  after = Beat {
    berths: Frozen.of(copy berths[..1]),
    offsets: [offset],
    bumps: [],
    moves: [deck.Move { berth: berths[1], outcome: :leaves }],
  }

  expect berths.map(berth => Seam(before, after).y(berth)) == [expected, 58.0]
}
