// Where the ribbons and the gold tiles lie in one beat's column of the score, in pixels.
import ./deck { Beat, gap, is_honest }

// A ribbon's width with its borders, which is also a gold tile's height.
pub const ribbon_width = 22

// The water between two ribbons at rest. It stands for the deck's `gap`.
const room = 36

// The middle of a ribbon, measured down from where the first one rests.
pub fn ribbon_y(place: Int, offset: Int) -> Int {
  claim result == exact_y(place, offset)

  place * (ribbon_width + room) + (offset * room).floor_div(gap)
}

pub spec fn exact_y(place: Int, offset: Int) -> Int {
  place * (ribbon_width + room) + (offset * room).floor_div(gap)
}

// In each column, the ribbons lie in the deck's order, with the bow at the top.
pub proof fn ribbons_keep_their_order(offsets: [Int], upper: Int, lower: Int) {
  require deck.is_in_order(offsets), 0 <= upper <= lower < offsets.size
  claim exact_y(upper, offsets[upper]) + (lower - upper) * ribbon_width
    <= exact_y(lower, offsets[lower])

  if upper < lower { ribbons_keep_their_order(offsets, upper, lower - 1) }
}

// The middles of a beat's gold tiles.
pub fn gold_ys(beat: Beat) -> List<Int> {
  proved require is_honest(beat)

  // Each bump has one tile, which lies just where the edges of its two ribbons meet.
  claim result.size == beat.bumps.size
  claim every i, bump in beat.bumps {
    result[i] == exact_y(bump.left, beat.offsets[bump.left]) + ribbon_width / 2
      and result[i] == exact_y(bump.left + 1, beat.offsets[bump.left + 1]) - ribbon_width / 2
  }

  // No tile covers any part of another.
  claim every i in 0..result.size {
    every j in 0..i { result[j] + ribbon_width <= result[i] }
  }

  beat.bumps.map(bump => ribbon_y(bump.left, beat.offsets[bump.left]) + ribbon_width / 2)
}

test "two touches in a row of three lie side by side" {
  bumps: List<deck.Bump> = [deck.Bump { left: 0, force: 1 }, deck.Bump { left: 1, force: 1 }]
  expect gold_ys(Beat { offsets: [gap, 0, -gap], bumps }) == [47, 69]
}
