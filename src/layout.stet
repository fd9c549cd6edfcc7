// Where things lie in the score, in pixels: first the ribbons and the gold tiles in one beat's
// column, and then the panels on the page.
import ./deck { Beat, Berth, beats_per_second, gap, is_honest }
import ./voyage { Voyage }

// A ribbon's width with its borders, which is also a gold tile's height.
pub const ribbon_width = deck.hammock_parts

// The water between two ribbons at rest. It stands for the deck's `gap`.
const room = deck.gap_parts

// The middle of a ribbon, measured down from where the first one rests.
pub fn ribbon_y(place: Int, offset: Int) -> Int {
  claim result == exact_y(place, offset)

  place * (ribbon_width + room) + (offset * room).floor_div(gap)
}

pub spec fn exact_y(place: Int, offset: Int) -> Int {
  place * (ribbon_width + room) + (offset * room).floor_div(gap)
}

// The middle of the ribbon of a beat's sleeper, counting those aboard from the bow.
pub spec fn y_in(beat: Beat, i: Int) -> Int {
  require 0 <= i < min(beat.berths.value.size, beat.offsets.size)

  exact_y(beat.berths.value[i].place, beat.offsets[i])
}

// In each column, the ribbons lie in the deck's order, with the bow at the top.
pub proof fn ribbons_keep_their_order(beat: Beat, upper: Int, lower: Int) {
  require is_honest(beat), 0 <= upper <= lower < beat.offsets.size
  claim y_in(beat, upper) + (lower - upper) * ribbon_width <= y_in(beat, lower)

  if upper < lower { ribbons_keep_their_order(beat, upper, lower - 1) }
}

// The middle of a sleeper's ribbon halfway along a beat's column, or none if they aren't aboard.
pub fn find_ribbon(beat: Beat, berth: Berth) -> Int? {
  i = beat.berths.value.partition_point(other => other.place < berth.place)
  if beat.berths.value.get(i) == berth { ribbon_y(berth.place, beat.offsets[i]) } else { none }
}

// Where two columns meet. Each ribbon has gone `share` of the way from one beat to the next.
pub type Seam { before: read Beat, after: read Beat, share: F64 }

// That's halfway, unless a neighbor would run into a leaver's last tile. Then everybody waits.
pub fn Seam.new(before: Beat, after: Beat) -> Seam {
  halfway = Seam { before, after, share: 0.5 }
  if after.moves.is_empty() { return halfway }

  ys = before.berths.value.map(berth => halfway.y(berth))
  for i in 1..ys.size {
    if ys[i] - ys[i - 1] < F64(ribbon_width) { return Seam { before, after, share: 0.0 } }
  }

  halfway
}

// The middle of a ribbon at the seam. A newcomer starts at rest, and a leaver stops where they
// were.
pub fn Seam.y(self, berth: Berth) -> F64 {
  from = find_ribbon(@before, berth) else ribbon_y(berth.place, 0)
  to = find_ribbon(@after, berth) else from
  F64(from) + @share * F64(to - from)
}

// The middles of a beat's gold tiles.
pub fn gold_ys(beat: Beat) -> List<Int> {
  proved require is_honest(beat)

  // Each bump has one tile, which lies just where the edges of its two ribbons meet. The room
  // across an empty place is rounded down, so there the lower ribbon may be drawn a pixel farther
  // off.
  claim result.size == beat.bumps.size
  claim every i, bump in beat.bumps {
    is_side_by_side =
      beat.berths.value[bump.left].place + 1 == beat.berths.value[bump.left + 1].place
    slack = y_in(beat, bump.left + 1) - ribbon_width / 2 - result[i]
    result[i] == y_in(beat, bump.left) + ribbon_width / 2
      and (slack == 0 or (slack == 1 and not is_side_by_side))
  }

  // No tile covers any part of another.
  claim every i in 0..result.size {
    every j in 0..i { result[j] + ribbon_width <= result[i] }
  }

  prove every lower in 0..beat.offsets.size {
    every upper in 0..lower { y_in(beat, upper) + ribbon_width <= y_in(beat, lower) }
  } by {
    ribbons_keep_their_order(beat, upper, lower)
  }

  beat.bumps.map(
    bump => ribbon_y(beat.berths.value[bump.left].place, beat.offsets[bump.left]) + ribbon_width / 2
  )
}

pub const column_width = 12
const beats_per_panel = 30 * beats_per_second
pub const panel_width = beats_per_panel * column_width

const left_margin = 70
const heading_height = 250
const shore = 40         // The water beyond the widest swing.
const clock_height = 66  // Between the river's marks below one panel, and the next panel.

// The widest of the river's marks is "barge >>>>>", with its tick.
const mark_width = 220
pub const mark_height = 32
pub const tick_margin = 10       // Between a tick and its words, and again after the words.
const right_margin = mark_width  // A mark at the very end of a panel is written here.

pub const text_size = 28
pub const title_size = 76

// The most that a character takes in the score's fonts, in hundredths of their size.
fn widest(char: Char) -> Int {
  match char {
    'm' | 'w' | 'M' | 'W' => 105
    'a'..='z' | '0'..='9' | ' ' => 65
    'A'..='Z' => 90
    else => 125
  }
}

pub fn room_for(words: Str, font_size: Int) -> Int {
  (font_size * words.char_list().sum(char => widest(char))).ceil_div(100)
}

// What all panels have in common. `top` is the y of a panel's upper edge, as `ribbon_y` measures
// it. Below a panel come the river's lines of marks, and then those of the moves.
pub data Frame {
  left: Int,
  top: Int,
  height: Int,
  river_lines: Size,
  move_lines: Size,
  moves_end: Int,
}

// Where a place's ribbon rests, from a panel's upper edge.
pub fn Frame.row_y(self, place: Size) -> Int { ribbon_y(place, 0) - @top }

// Whether each ribbon is inside the panel, with water to spare. So are the gold tiles between them.
spec fn Frame.holds(self, beat: Beat) -> Bool {
  every i in 0..min(beat.berths.value.size, beat.offsets.size) {
    ribbon_width <= y_in(beat, i) - @top <= @height - ribbon_width
  }
}

proof fn outer_ribbons_are_outermost(beat: Beat) {
  require is_honest(beat)
  claim every i in 0..beat.offsets.size {
    y_in(beat, 0) <= y_in(beat, i) <= y_in(beat, beat.offsets.size - 1)
  } by {
    ribbons_keep_their_order(beat, 0, i)                      // It's below the bow's.
    ribbons_keep_their_order(beat, i, beat.offsets.size - 1)  // It's above the stern's.
  }
}

// The river's marks take turns on this many lines, so that those which are close can all be read.
fn count_mark_lines(trip: Voyage) -> Size {
  xs = trip.rockings.map(rocking => rocking.beat * column_width).sorted()
  var lines: Size = 2
  for i, x in xs {
    if i >= lines and x - xs[i - lines] < mark_width { lines += 1 }
  }

  lines
}

// A boarding, a leaving or a miss. Its tick is at `x` in its panel, and it needs room up to `end`.
pub data MoveMark { x: Int, end: Int, line: Size, words: Text }

// Marks the moves in one panel's beats, the latest first. Each goes below all the later ones that
// it reaches, so close marks make a staircase and none's tick crosses another's words.
pub fn mark_moves(trip: Voyage, beats: [Beat]) -> List<MoveMark> {
  // A mark ends before a later one starts, or else is written below it.
  claim every i in 0..result.size {
    every j in 0..i {
      result[i].end <= result[j].x or result[i].line > result[j].line
    }
  }

  var marks = List<MoveMark>(), free_until = List<Int>()
  for column, beat in reverse beats {
    invariant every mark in marks {
      mark.line < free_until.size and free_until[mark.line] <= mark.x
    }

    for move in beat.moves {
      label = trip.sleepers[move.berth.sleeper].label
      words = "{label} {move.outcome.words} · place {move.berth.place + 1}"
      x = column * column_width
      end = x + 2 * tick_margin + room_for(words, text_size)
      line = free_until.find_last_where(limit => limit < end).map(taken => taken + 1) else 0
      if line == free_until.size { free_until.push(x) } else { free_until[line] = x }
      marks.push(MoveMark { x, end, line, words })
    }
  }

  marks
}

// The places' numbers stand between the names and their colors. A fixed deck has none.
pub fn numbers_width(trip: Voyage) -> Int {
  if trip.has_fixed_deck() { 0 } else { room_for(" {trip.place_count}", text_size) }
}

pub fn frame_for(trip: Voyage, beats: [Beat]) -> Frame {
  proved require every beat in beats { is_honest(beat) }

  claim every beat in beats { result.holds(beat) }

  // Every place keeps its row, even if nobody ever hangs there.
  var highest = ribbon_y(0, 0), lowest = ribbon_y(trip.place_count - 1, 0)
  for beat in beats {
    if beat.offsets.is_empty() { continue }
    proof outer_ribbons_are_outermost(beat)
    last = beat.offsets.size - 1
    highest = min(highest, ribbon_y(beat.berths.value[0].place, beat.offsets[0]))
    lowest = max(lowest, ribbon_y(beat.berths.value[last].place, beat.offsets[last]))
  }

  widest_label = trip.sleepers.map(sleeper => room_for(sleeper.label, text_size)).max() else 0
  marks = beats.chunks(beats_per_panel).list().flat_map(panel => mark_moves(trip, panel))
  Frame {
    left: left_margin + widest_label + numbers_width(trip),
    top: highest - shore,
    height: lowest - highest + 2 * shore,
    river_lines: count_mark_lines(trip),
    move_lines: marks.map(mark => mark.line + 1).max() else 0,
    moves_end: marks.map(mark => mark.end).max() else 0,
  }
}

pub fn panel_count(beat_count: Size) -> Size { beat_count.ceil_div(beats_per_panel) }

// The beats that one panel shows, starting with the piece's beat `first`. Its seams run from the
// first column's left edge to the last one's right.
pub data Panel { first: Size, beats: [Beat], seams: List<Seam> }

pub fn Panel.new(piece: [Beat], index: Size) -> Panel {
  first = index * beats_per_panel
  beats = piece[first..min(first + beats_per_panel, piece.size)]
  seams = List.filled_by(
    beats.size + 1,
    i => Seam(piece[max(first + i - 1, 0)], piece[min(first + i, piece.size - 1)]),
  )

  Panel { first, beats, seams }
}

pub fn Panel.shows(self, at: Size) -> Bool { @first <= at < @first + @beats.size }

// A panel's upper edge on the page.
pub fn panel_y(frame: Frame, panel: Size) -> Int {
  mark_lines = frame.river_lines + frame.move_lines
  heading_height + panel * (frame.height + mark_lines * mark_height + clock_height)
}

pub fn page_width(trip: Voyage, frame: Frame) -> Int {
  usual_width = max(panel_width, room_for(trip.title, title_size)) + right_margin
  frame.left + max(usual_width, frame.moves_end)
}

pub fn page_height(frame: Frame, beat_count: Size) -> Int {
  panel_y(frame, panel_count(beat_count))
}

pub proof fn no_panel_covers_another(frame: Frame, upper: Size, lower: Size) {
  require frame.height >= 0, upper < lower
  claim panel_y(frame, upper) + frame.height < panel_y(frame, lower)
}

pub proof fn every_beat_is_on_the_page(frame: Frame, beat_count: Size, at: Size) {
  require frame.height >= 0, at < beat_count
  claim at / beats_per_panel < panel_count(beat_count)
  claim 0 <= panel_y(frame, at / beats_per_panel) <= page_height(frame, beat_count) - frame.height
}
