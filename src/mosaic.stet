// Draws the score as SVG. Time runs to the right, one column of tiles to a beat, in panels that are
// read from the top like the lines of a page. layout.stet works out where they lie.
import markup
import random
import ./deck { Beat, Berth, beats_per_second }
import ./layout {
  Frame, Seam, beats_per_panel, column_width, panel_width, ribbon_width, ribbon_y, room_for,
  text_size, title_size,
}
import ./river
import ./voyage { Voyage }
import ./water

// Water shows along a ribbon's borders, so a near miss doesn't look like a touch without its gold.
const tile_height = ribbon_width - 4

// Each ribbon's hue, saturation and lightness. None can be taken for gold.
const ribbon_colors = [
  (4, 68, 50),
  (186, 72, 40),
  (30, 25, 92),
  (218, 66, 54),
  (336, 58, 62),
  (148, 52, 40),
  (274, 42, 60),
]

// Those who board in these beats, in order.
fn newcomers(beats: [Beat]) -> List<Berth> {
  beats.flat_map(beat => beat.moves.filter(move => move.outcome is :boards).map(move => move.berth))
}

fn ever_aboard(trip: Voyage, beats: [Beat]) -> List<Berth> {
  trip.first_berths() + newcomers(beats)
}

// Which of `ribbon_colors` each sleeper has, for all who are ever aboard.
type Colors = Map<Size, Size>

// A place's colors go up by two, since the very next one is its neighbor's.
fn choose_colors(trip: Voyage, beats: [Beat]) -> Colors {
  var next = List.filled_by(trip.place_count, place => Size(place)), colors = Map<Size, Size>()
  for berth in ever_aboard(trip, beats) {
    colors[berth.sleeper] = next[berth.place] % ribbon_colors.size
    next[berth.place] += 2
  }

  colors
}

fn ribbon_color(color: Size, lighter: Int) -> Text {
  (hue, saturation, lightness) = ribbon_colors[color]
  "hsl({hue},{saturation}%,{lightness + lighter}%)"
}

// A browser shrinks a score with no size of its own into its window. At this scale, the lettering
// is 14 pixels, and a panel with its names fits a window of 1920.
const screen_scale = 0.5

fn text(class: Str, x: Int, y: Int, words: Str) -> Text {
  element: Html = "<text class='{class}' x='{x}' y='{y}'>{words}</text>\n"
  element.xml()
}

fn opening(trip: Voyage, beats: [Beat], frame: Frame) -> Text {
  width = layout.page_width(trip, frame)
  height = layout.page_height(frame, beats.size)
  size = "width='{screen_scale * F64(width)}' height='{screen_scale * F64(height)}'"
  surround = "style='background: #0b0b0d; margin: 0 auto'"
  sleepers = ever_aboard(trip, beats).size.with_noun("sleeper", "sleepers")
  bumps = beats.sum(beat => beat.bumps.size).with_noun("bump", "bumps")
  summary = "{sleepers} · {bumps} · {clock(beats.size)} · a gold tile at every touch"
  """
    <svg xmlns='http://www.w3.org/2000/svg' viewBox='0 0 {width} {height}' {size} {surround}>
    <style>
    text \{ font: {text_size}px Georgia, 'DejaVu Serif', serif; fill: #c4b393 }
    .title \{ font-size: {title_size}px; fill: #eadfc6 }
    .name \{ text-anchor: end; fill: #eadfc6 }
    .river \{ font-style: italic }
    .ribbon \{ stroke: #0b0b0d; stroke-width: 1.6; stroke-linejoin: round }
    .gold \{ fill: url(#leaf); stroke: #2e1c00; stroke-width: 1.6 }
    </style>
    <defs>
    <linearGradient id='leaf' x2='1' y2='1'>
    <stop stop-color='#fff6b0'/>
    <stop offset='.45' stop-color='#ffcf24'/>
    <stop offset='1' stop-color='#f09c00'/>
    </linearGradient>
    <radialGradient id='glow'>
    <stop offset='.25' stop-color='#ffc400' stop-opacity='.7'/>
    <stop offset='1' stop-color='#ffb000' stop-opacity='0'/>
    </radialGradient>
    {water.definitions(panel_width, frame.height)}</defs>
    <rect width='{width}' height='{height}' fill='#0b0b0d'/>
    {text("title", frame.left, 120, trip.title)}{text("summary", frame.left, 172, summary)}
    """
}

fn clock(beat: Size) -> Text { voyage.format_time(beat).cut('.').0 }

// The seams of a panel's columns, from the first one's left edge to the last one's right.
fn seams(beats: [Beat], first: Size, end: Size) -> List<Seam> {
  List.filled_by(
    end - first + 1,
    i => Seam(beats[max(first + i - 1, 0)], beats[min(first + i, beats.size - 1)]),
  )
}

// A tile runs from seam to seam, and bends halfway to pass through where its hammock hangs. That's
// where a gold tile is laid, so a straight tile could miss its gold.
fn ribbon(beats: [Beat], first: Size, seams: [Seam], berth: Berth, color: Size) -> Text {
  var rng = random.new(u64(first + berth.place)), svg = "<g class='ribbon'>"
  half = column_width / 2
  for column in 0..seams.size - 1 {
    middle = F64(layout.find_ribbon(beats[first + column], berth) else continue)
    start = seams[column].y(berth)
    (rise_in, rise_out) = (middle - start, seams[column + 1].y(berth) - middle)
    top =
      "M{column * column_width} {start - F64(tile_height) / 2.0}l{half} {rise_in}l{half} {rise_out}"
    outline = "{top}v{tile_height}l-{half} {-rise_out}l-{half} {-rise_in}z"
    svg.add("<path fill='{ribbon_color(color, rng.between(-6, 6))}' d='{outline}'/>")
  }

  svg + "</g>\n"
}

// A gold tile fills its beat's column, so its left edge is the moment when the bump sounds.
fn gold(trip: Voyage, beats: [Beat], first: Size, end: Size) -> Text {
  proved require every beat in beats { deck.is_honest(beat) }

  var glows = "", tiles = ""
  for at in first..end {
    x = (at - first) * column_width
    for i, y in layout.gold_ys(beats[at]) {
      glows.add("<circle cx='{x + column_width / 2}' cy='{y}' r='26' fill='url(#glow)'/>")
      tip: Html = "<title>{river.describe(trip, at, beats[at], beats[at].bumps[i])}</title>"
      tiles.add("<rect class='gold' x='{x}' y='{y - ribbon_width / 2}' ")
      tiles.add("width='{column_width}' height='{ribbon_width}'>{tip.xml()}</rect>\n")
    }
  }

  "{glows}\n{tiles}"
}

fn mark_below(frame: Frame, class: Str, x: Int, line: Int, words: Str) -> Text {
  drop = 36 + layout.mark_height * line
  tick = "<path d='M{x} {frame.height + 4}v{drop}' stroke='#c4b393' stroke-width='2'/>"
  tick + text(class, x + 10, frame.height + drop, words)
}

// The names and places to the left of a panel, the clock above it, and the marks below it.
fn captions(
  trip: Voyage,
  beats: [Beat],
  frame: Frame,
  colors: Colors,
  first: Size,
  end: Size,
) -> Text {
  names_end = -38 - layout.numbers_width(trip)
  var svg = ""
  for berth in beats[first].berths.value {
    y = ribbon_y(berth.place, 0) - frame.top
    svg.add(text("name", names_end, y + 9, trip.sleepers[berth.sleeper].label))
    svg.add("<path d='M-28 {y - 8}h16v16h-16z' fill='{ribbon_color(colors[berth.sleeper], 0)}'/>")
  }

  if not trip.has_fixed_deck() {
    for place in 0..trip.place_count {
      number = "{place + 1}"
      y = ribbon_y(place, 0) - frame.top
      svg.add(text("place", -38 - room_for(number, text_size), y + 9, number))
    }
  }

  for at in first..end by 5 * beats_per_second {
    x = (at - first) * column_width
    svg.add("<path d='M{x} -4v-30' stroke='#c4b393' stroke-width='2'/>")
    svg.add(text("clock", x + 10, -13, clock(at)))
  }

  rockings = trip.rockings.filter(rocking => first <= rocking.beat < end)
  for i, rocking in rockings.sorted_by(rocking => rocking.beat) {
    x = (rocking.beat - first) * column_width
    arrows = voyage.arrows_for(rocking.heading, rocking.strength)
    svg.add(mark_below(frame, "river", x, i % frame.river_lines, "{rocking.cause.name} {arrows}"))
  }

  for mark in layout.mark_moves(trip, beats[first..end]).sorted_by(mark => mark.x) {
    svg.add(mark_below(frame, "move", mark.x, frame.river_lines + mark.line, mark.words))
  }

  svg
}

pub fn write_svg<E>(trip: Voyage, beats: [Beat], add: fn([u8]) fails E) {
  proved require every beat in beats { deck.is_honest(beat) }

  frame = layout.frame_for(trip, beats)
  colors = choose_colors(trip, beats)
  add(opening(trip, beats, frame))
  for panel in 0..layout.panel_count(beats.size) {
    first = panel * beats_per_panel
    end = min(first + beats_per_panel, beats.size)
    add("<g class='panel' transform='translate({frame.left} {layout.panel_y(frame, panel)})'>\n")
    add(captions(trip, beats, frame, colors, first, end))
    add("<svg width='{panel_width}' height='{frame.height}'><use href='#water'/></svg>\n")
    add("<g transform='translate(0 {-frame.top})'>\n")
    panel_seams = seams(beats, first, end)
    for berth in beats[first].berths.value + newcomers(beats[first + 1..end]) {
      add(ribbon(beats, first, panel_seams, berth, colors[berth.sleeper]))
    }

    add(gold(trip, beats, first, end))
    add("</g></g>\n")
  }

  add("</svg>\n")
}
