// Draws the score as SVG. Time runs to the right, one column of tiles to a beat, in panels that are
// read from the top like the lines of a page.
import markup
import random
import ./deck { Beat, Berth, beats_per_second }
import ./layout { Seam, ribbon_width, ribbon_y }
import ./river
import ./voyage { Voyage }
import ./water

const column_width = 12
const beats_per_panel = 30 * beats_per_second
const panel_width = beats_per_panel * column_width

// Water shows along a ribbon's borders, so a near miss doesn't look like a touch without its gold.
const tile_height = ribbon_width - 4

const left_margin = 70
const heading_height = 250
const shore = 40         // The water beyond the widest swing.
const clock_height = 66  // Between the river's marks below one panel, and the next panel.

// The widest of the river's marks is "barge >>>>>", with its tick.
const mark_width = 220
const mark_height = 32
const right_margin = mark_width  // A mark at the very end of a panel is written here.

// Each ribbon's hue, saturation and lightness. None can be taken for gold.
const ribbon_colors = [
  (4, 68, 50),
  (186, 72, 40),
  (30, 25, 92),
  (218, 66, 54),
  (336, 58, 62),
  (148, 52, 40),
  (274, 42, 60),
]

// Those who board in these beats, in order.
fn newcomers(beats: [Beat]) -> List<Berth> {
  beats.flat_map(beat => beat.moves.filter(move => move.outcome is :boards).map(move => move.berth))
}

fn ever_aboard(trip: Voyage, beats: [Beat]) -> List<Berth> {
  trip.first_berths() + newcomers(beats)
}

// The color of each sleeper who is ever aboard. A place's colors go up by two, since the very next
// one is its neighbor's.
fn choose_colors(trip: Voyage, beats: [Beat]) -> Map<Size, Size> {
  var next = List.filled_by(trip.place_count, place => Size(place)), colors = Map<Size, Size>()
  for berth in ever_aboard(trip, beats) {
    colors[berth.sleeper] = next[berth.place] % ribbon_colors.size
    next[berth.place] += 2
  }

  colors
}

fn ribbon_color(color: Size, lighter: Int) -> Text {
  (hue, saturation, lightness) = ribbon_colors[color]
  "hsl({hue},{saturation}%,{lightness + lighter}%)"
}

const text_size = 28
const title_size = 76

// A browser shrinks a score with no size of its own into its window. At this scale, the lettering
// is 14 pixels, and a panel with its names fits a window of 1920.
const screen_scale = 0.5

// The most that a character takes in the score's fonts, in hundredths of their size.
fn widest(char: Char) -> Int {
  match char {
    'm' | 'w' | 'M' | 'W' => 105
    'a'..='z' | '0'..='9' | ' ' => 65
    'A'..='Z' => 90
    else => 125
  }
}

fn room_for(words: Str, font_size: Int) -> Int {
  (font_size * words.char_list().sum(char => widest(char))).ceil_div(100)
}

// What all panels have in common. `top` is the y of a panel's upper edge, as `ribbon_y` measures
// it. Below a panel come the river's lines of marks, and then those of the moves.
data Frame {
  left: Int,
  top: Int,
  height: Int,
  river_lines: Size,
  move_lines: Size,
  moves_end: Int,
  colors: Map<Size, Size>,
}

// Whether each ribbon is inside the panel, with water to spare. So are the gold tiles between them.
spec fn Frame.holds(self, beat: Beat) -> Bool {
  every i in 0..min(beat.berths.value.size, beat.offsets.size) {
    ribbon_width <= layout.y_in(beat, i) - @top <= @height - ribbon_width
  }
}

proof fn outer_ribbons_are_outermost(beat: Beat) {
  require deck.is_honest(beat)
  claim every i in 0..beat.offsets.size {
    layout.y_in(beat, 0) <= layout.y_in(beat, i) <= layout.y_in(beat, beat.offsets.size - 1)
  } by {
    layout.ribbons_keep_their_order(beat, 0, i)                      // It's below the bow's.
    layout.ribbons_keep_their_order(beat, i, beat.offsets.size - 1)  // It's above the stern's.
  }
}

// The river's marks take turns on this many lines, so that those which are close can all be read.
fn count_mark_lines(trip: Voyage) -> Size {
  xs = trip.rockings.map(rocking => rocking.beat * column_width).sorted()
  var lines: Size = 2
  for i, x in xs {
    if i >= lines and x - xs[i - lines] < mark_width { lines += 1 }
  }

  lines
}

// A boarding, a leaving or a miss. Its tick is at `x` in its panel, and it needs room up to `end`.
data MoveMark { x: Int, end: Int, line: Size, words: Text }

// Marks the moves in one panel's beats, the latest first. Each goes below all the later ones that
// it reaches, so close marks make a staircase and none's tick crosses another's words.
fn mark_moves(trip: Voyage, beats: [Beat]) -> List<MoveMark> {
  // A mark ends before a later one starts, or else is written below it.
  claim every i in 0..result.size {
    every j in 0..i {
      result[i].end <= result[j].x or result[i].line > result[j].line
    }
  }

  var marks = List<MoveMark>(), free_until = List<Int>()
  for column, beat in reverse beats {
    invariant every mark in marks {
      mark.line < free_until.size and free_until[mark.line] <= mark.x
    }

    for move in beat.moves {
      label = trip.sleepers[move.berth.sleeper].label
      words = "{label} {move.outcome.words} · place {move.berth.place + 1}"
      x = column * column_width
      end = x + 20 + room_for(words, text_size)
      line = free_until.find_last_where(limit => limit < end).map(taken => taken + 1) else 0
      if line == free_until.size { free_until.push(x) } else { free_until[line] = x }
      marks.push(MoveMark { x, end, line, words })
    }
  }

  marks
}

// The places' numbers stand between the names and their colors. A fixed deck has none.
fn numbers_width(trip: Voyage) -> Int {
  if trip.has_fixed_deck() { 0 } else { room_for(" {trip.place_count}", text_size) }
}

fn frame_for(trip: Voyage, beats: [Beat]) -> Frame {
  proved require every beat in beats { deck.is_honest(beat) }

  claim every beat in beats { result.holds(beat) }

  // Every place keeps its row, even if nobody ever hangs there.
  var highest = ribbon_y(0, 0), lowest = ribbon_y(trip.place_count - 1, 0)
  for beat in beats {
    if beat.offsets.is_empty() { continue }
    proof outer_ribbons_are_outermost(beat)
    last = beat.offsets.size - 1
    highest = min(highest, ribbon_y(beat.berths.value[0].place, beat.offsets[0]))
    lowest = max(lowest, ribbon_y(beat.berths.value[last].place, beat.offsets[last]))
  }

  widest_label = trip.sleepers.map(sleeper => room_for(sleeper.label, text_size)).max() else 0
  marks = beats.chunks(beats_per_panel).list().flat_map(panel => mark_moves(trip, panel))
  Frame {
    left: left_margin + widest_label + numbers_width(trip),
    top: highest - shore,
    height: lowest - highest + 2 * shore,
    river_lines: count_mark_lines(trip),
    move_lines: marks.map(mark => mark.line + 1).max() else 0,
    moves_end: marks.map(mark => mark.end).max() else 0,
    colors: choose_colors(trip, beats),
  }
}

fn panel_count(beat_count: Size) -> Size { beat_count.ceil_div(beats_per_panel) }

// A panel's upper edge on the page.
fn panel_y(frame: Frame, panel: Size) -> Int {
  mark_lines = frame.river_lines + frame.move_lines
  heading_height + panel * (frame.height + mark_lines * mark_height + clock_height)
}

fn page_height(frame: Frame, beat_count: Size) -> Int { panel_y(frame, panel_count(beat_count)) }

pub proof fn no_panel_covers_another(frame: Frame, upper: Size, lower: Size) {
  require frame.height >= 0, upper < lower
  claim panel_y(frame, upper) + frame.height < panel_y(frame, lower)
}

pub proof fn every_beat_is_on_the_page(frame: Frame, beat_count: Size, at: Size) {
  require frame.height >= 0, at < beat_count
  claim at / beats_per_panel < panel_count(beat_count)
  claim 0 <= panel_y(frame, at / beats_per_panel) <= page_height(frame, beat_count) - frame.height
}

fn text(class: Str, x: Int, y: Int, words: Str) -> Text {
  element: Html = "<text class='{class}' x='{x}' y='{y}'>{words}</text>\n"
  element.xml()
}

fn opening(trip: Voyage, beats: [Beat], frame: Frame) -> Text {
  usual_width = max(panel_width, room_for(trip.title, title_size)) + right_margin
  width = frame.left + max(usual_width, frame.moves_end)
  height = page_height(frame, beats.size)
  size = "width='{screen_scale * F64(width)}' height='{screen_scale * F64(height)}'"
  surround = "style='background: #0b0b0d; margin: 0 auto'"
  sleepers = ever_aboard(trip, beats).size.with_noun("sleeper", "sleepers")
  bumps = beats.sum(beat => beat.bumps.size).with_noun("bump", "bumps")
  summary = "{sleepers} · {bumps} · {clock(beats.size)} · a gold tile at every touch"
  """
    <svg xmlns='http://www.w3.org/2000/svg' viewBox='0 0 {width} {height}' {size} {surround}>
    <style>
    text \{ font: {text_size}px Georgia, 'DejaVu Serif', serif; fill: #c4b393 }
    .title \{ font-size: {title_size}px; fill: #eadfc6 }
    .name \{ text-anchor: end; fill: #eadfc6 }
    .river \{ font-style: italic }
    .ribbon \{ stroke: #0b0b0d; stroke-width: 1.6; stroke-linejoin: round }
    .gold \{ fill: url(#leaf); stroke: #2e1c00; stroke-width: 1.6 }
    </style>
    <defs>
    <linearGradient id='leaf' x2='1' y2='1'>
    <stop stop-color='#fff6b0'/>
    <stop offset='.45' stop-color='#ffcf24'/>
    <stop offset='1' stop-color='#f09c00'/>
    </linearGradient>
    <radialGradient id='glow'>
    <stop offset='.25' stop-color='#ffc400' stop-opacity='.7'/>
    <stop offset='1' stop-color='#ffb000' stop-opacity='0'/>
    </radialGradient>
    {water.definitions(panel_width, frame.height)}</defs>
    <rect width='{width}' height='{height}' fill='#0b0b0d'/>
    {text("title", frame.left, 120, trip.title)}{text("summary", frame.left, 172, summary)}
    """
}

fn clock(beat: Size) -> Text { voyage.format_time(beat).cut('.').0 }

// The seams of a panel's columns, from the first one's left edge to the last one's right.
fn seams(beats: [Beat], first: Size, end: Size) -> List<Seam> {
  List.filled_by(
    end - first + 1,
    i => Seam(beats[max(first + i - 1, 0)], beats[min(first + i, beats.size - 1)]),
  )
}

// A tile runs from seam to seam, and bends halfway to pass through where its hammock hangs. That's
// where a gold tile is laid, so a straight tile could miss its gold.
fn ribbon(beats: [Beat], first: Size, seams: [Seam], berth: Berth, color: Size) -> Text {
  var rng = random.new(u64(first + berth.place)), svg = "<g class='ribbon'>"
  half = column_width / 2
  for column in 0..seams.size - 1 {
    middle = F64(layout.find_ribbon(beats[first + column], berth) else continue)
    start = seams[column].y(berth)
    (rise_in, rise_out) = (middle - start, seams[column + 1].y(berth) - middle)
    top =
      "M{column * column_width} {start - F64(tile_height) / 2.0}l{half} {rise_in}l{half} {rise_out}"
    outline = "{top}v{tile_height}l-{half} {-rise_out}l-{half} {-rise_in}z"
    svg.add("<path fill='{ribbon_color(color, rng.between(-6, 6))}' d='{outline}'/>")
  }

  svg + "</g>\n"
}

// A gold tile fills its beat's column, so its left edge is the moment when the bump sounds.
fn gold(trip: Voyage, beats: [Beat], first: Size, end: Size) -> Text {
  proved require every beat in beats { deck.is_honest(beat) }

  var glows = "", tiles = ""
  for at in first..end {
    x = (at - first) * column_width
    for i, y in layout.gold_ys(beats[at]) {
      glows.add("<circle cx='{x + column_width / 2}' cy='{y}' r='26' fill='url(#glow)'/>")
      tip: Html = "<title>{river.describe(trip, at, beats[at], beats[at].bumps[i])}</title>"
      tiles.add("<rect class='gold' x='{x}' y='{y - ribbon_width / 2}' ")
      tiles.add("width='{column_width}' height='{ribbon_width}'>{tip.xml()}</rect>\n")
    }
  }

  "{glows}\n{tiles}"
}

fn mark_below(frame: Frame, class: Str, x: Int, line: Int, words: Str) -> Text {
  drop = 36 + mark_height * line
  tick = "<path d='M{x} {frame.height + 4}v{drop}' stroke='#c4b393' stroke-width='2'/>"
  tick + text(class, x + 10, frame.height + drop, words)
}

// The names and places to the left of a panel, the clock above it, and the marks below it.
fn captions(trip: Voyage, beats: [Beat], frame: Frame, first: Size, end: Size) -> Text {
  names_end = -38 - numbers_width(trip)
  var svg = ""
  for berth in beats[first].berths.value {
    y = ribbon_y(berth.place, 0) - frame.top
    svg.add(text("name", names_end, y + 9, trip.sleepers[berth.sleeper].label))
    svg.add(
      "<path d='M-28 {y - 8}h16v16h-16z' fill='{ribbon_color(frame.colors[berth.sleeper], 0)}'/>"
    )
  }

  if not trip.has_fixed_deck() {
    for place in 0..trip.place_count {
      number = "{place + 1}"
      y = ribbon_y(place, 0) - frame.top
      svg.add(text("place", -38 - room_for(number, text_size), y + 9, number))
    }
  }

  for at in first..end by 5 * beats_per_second {
    x = (at - first) * column_width
    svg.add("<path d='M{x} -4v-30' stroke='#c4b393' stroke-width='2'/>")
    svg.add(text("clock", x + 10, -13, clock(at)))
  }

  rockings = trip.rockings.filter(rocking => first <= rocking.beat < end)
  for i, rocking in rockings.sorted_by(rocking => rocking.beat) {
    x = (rocking.beat - first) * column_width
    arrows = voyage.arrows_for(rocking.heading, rocking.strength)
    svg.add(mark_below(frame, "river", x, i % frame.river_lines, "{rocking.cause.name} {arrows}"))
  }

  for mark in mark_moves(trip, beats[first..end]).sorted_by(mark => mark.x) {
    svg.add(mark_below(frame, "move", mark.x, frame.river_lines + mark.line, mark.words))
  }

  svg
}

pub fn write_svg<E>(trip: Voyage, beats: [Beat], add: fn([u8]) fails E) {
  proved require every beat in beats { deck.is_honest(beat) }

  frame = frame_for(trip, beats)
  add(opening(trip, beats, frame))
  for panel in 0..panel_count(beats.size) {
    first = panel * beats_per_panel
    end = min(first + beats_per_panel, beats.size)
    add("<g class='panel' transform='translate({frame.left} {panel_y(frame, panel)})'>\n")
    add(captions(trip, beats, frame, first, end))
    add("<svg width='{panel_width}' height='{frame.height}'><use href='#water'/></svg>\n")
    add("<g transform='translate(0 {-frame.top})'>\n")
    panel_seams = seams(beats, first, end)
    for berth in beats[first].berths.value + newcomers(beats[first + 1..end]) {
      add(ribbon(beats, first, panel_seams, berth, frame.colors[berth.sleeper]))
    }

    add(gold(trip, beats, first, end))
    add("</g></g>\n")
  }

  add("</svg>\n")
}
