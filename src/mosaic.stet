// Draws the score as SVG. Time runs to the right, one column of tiles to a beat, in panels that are
// read from the top like the lines of a page. layout.stet works out where they lie.
import markup
import random
import ./deck { Beat, Berth, beats_per_second }
import ./layout { Frame, Panel, column_width, panel_width, ribbon_width, text_size, title_size }
import ./listing
import ./voyage { Voyage }
import ./water

// Water shows along a ribbon's borders, so a near miss doesn't look like a touch without its gold.
const tile_height = ribbon_width - 4

// Each ribbon's hue, saturation and lightness. None can be taken for gold.
const ribbon_colors = [
  (4, 68, 50),
  (186, 72, 40),
  (30, 25, 92),
  (218, 66, 54),
  (336, 58, 62),
  (148, 52, 40),
  (274, 42, 60),
]

// Those who board in these beats, in order.
fn newcomers(beats: [Beat]) -> List<Berth> {
  beats.flat_map(beat => beat.moves.filter(move => move.outcome is :boards).map(move => move.berth))
}

fn ever_aboard(trip: Voyage, beats: [Beat]) -> List<Berth> {
  trip.first_berths() + newcomers(beats)
}

// Which of `ribbon_colors` each sleeper has, for all who are ever aboard.
type Colors = Map<Size, Size>

// A place's colors go up by two, since the very next one is its neighbor's.
fn choose_colors(trip: Voyage, beats: [Beat]) -> Colors {
  var next = List.filled_by(trip.place_count, place => Size(place)), colors = Map<Size, Size>()
  for berth in ever_aboard(trip, beats) {
    colors[berth.sleeper] = next[berth.place] % ribbon_colors.size
    next[berth.place] += 2
  }

  colors
}

fn ribbon_color(color: Size, lighter: Int) -> Text {
  (hue, saturation, lightness) = ribbon_colors[color]
  "hsl({hue},{saturation}%,{lightness + lighter}%)"
}

// A browser shrinks a score with no size of its own into its window. At this scale, the lettering
// is 14 pixels, and a panel with its names fits a window of 1920.
const screen_scale = 0.5

fn text(class: Str, x: Int, y: Int, words: Str) -> Text {
  element: Html = "<text class='{class}' x='{x}' y='{y}'>{words}</text>\n"
  element.xml()
}

fn opening(trip: Voyage, beats: [Beat], frame: Frame) -> Text {
  width = layout.page_width(trip, frame)
  height = layout.page_height(frame, beats.size)
  size = "width='{screen_scale * F64(width)}' height='{screen_scale * F64(height)}'"
  surround = "style='background: #0b0b0d; margin: 0 auto'"
  sleepers = ever_aboard(trip, beats).size.with_noun("sleeper", "sleepers")
  bumps = beats.sum(beat => beat.bumps.size).with_noun("bump", "bumps")
  summary = "{sleepers} · {bumps} · {clock(beats.size)} · a gold tile at every touch"
  """
    <svg xmlns='http://www.w3.org/2000/svg' viewBox='0 0 {width} {height}' {size} {surround}>
    <style>
    text \{ font: {text_size}px Georgia, 'DejaVu Serif', serif; fill: #c4b393 }
    .title \{ font-size: {title_size}px; fill: #eadfc6 }
    .name \{ text-anchor: end; fill: #eadfc6 }
    .river \{ font-style: italic }
    .ribbon \{ stroke: #0b0b0d; stroke-width: 1.6; stroke-linejoin: round }
    .gold \{ fill: url(#leaf); stroke: #2e1c00; stroke-width: 1.6 }
    </style>
    <defs>
    <linearGradient id='leaf' x2='1' y2='1'>
    <stop stop-color='#fff6b0'/>
    <stop offset='.45' stop-color='#ffcf24'/>
    <stop offset='1' stop-color='#f09c00'/>
    </linearGradient>
    <radialGradient id='glow'>
    <stop offset='.25' stop-color='#ffc400' stop-opacity='.7'/>
    <stop offset='1' stop-color='#ffb000' stop-opacity='0'/>
    </radialGradient>
    {water.definitions(panel_width, frame.height)}</defs>
    <rect width='{width}' height='{height}' fill='#0b0b0d'/>
    {text("title", frame.left, 120, trip.title)}{text("summary", frame.left, 172, summary)}
    """
}

fn clock(beat: Size) -> Text { voyage.format_time(beat).cut('.').0 }

// A tile runs from seam to seam, and bends halfway to pass through where its hammock hangs. That's
// where a gold tile is laid, so a straight tile could miss its gold.
fn ribbon(panel: Panel, berth: Berth, color: Size) -> Text {
  var rng = random.new(u64(panel.first + berth.place)), svg = "<g class='ribbon'>"
  half = column_width / 2
  for column, beat in panel.beats {
    middle = F64(layout.find_ribbon(beat, berth) else continue)
    start = panel.seams[column].y(berth)
    (rise_in, rise_out) = (middle - start, panel.seams[column + 1].y(berth) - middle)
    top =
      "M{column * column_width} {start - F64(tile_height) / 2.0}l{half} {rise_in}l{half} {rise_out}"
    outline = "{top}v{tile_height}l-{half} {-rise_out}l-{half} {-rise_in}z"
    svg.add("<path fill='{ribbon_color(color, rng.between(-6, 6))}' d='{outline}'/>")
  }

  svg + "</g>\n"
}

// A gold tile fills its beat's column, so its left edge is the moment when the bump sounds.
fn gold(trip: Voyage, panel: Panel) -> Text {
  proved require every beat in panel.beats { deck.is_honest(beat) }

  var glows = "", tiles = ""
  for column, beat in panel.beats {
    x = column * column_width
    for i, y in layout.gold_ys(beat) {
      glows.add("<circle cx='{x + column_width / 2}' cy='{y}' r='26' fill='url(#glow)'/>")
      tip: Html =
        "<title>{listing.describe_bump(trip, panel.first + column, beat, beat.bumps[i])}</title>"
      tiles.add("<rect class='gold' x='{x}' y='{y - ribbon_width / 2}' ")
      tiles.add("width='{column_width}' height='{ribbon_width}'>{tip.xml()}</rect>\n")
    }
  }

  "{glows}\n{tiles}"
}

// To the left of a panel, each row has a name, perhaps its place's number, and a square of its
// ribbon's color. Each x is from the panel's left edge.
const swatch_size = 16
const swatch_x = -28
const lettering_end = -38
const baseline_drop = 9  // From the middle of a row to its lettering's baseline.

// Whoever hangs in each place as the panel starts, and their color.
fn names(trip: Voyage, frame: Frame, colors: Colors, panel: Panel) -> Text {
  names_end = lettering_end - layout.numbers_width(trip)
  var svg = ""
  for berth in panel.beats[0].berths.value {
    y = frame.row_y(berth.place)
    svg.add(text("name", names_end, y + baseline_drop, trip.sleepers[berth.sleeper].label))
    square = "M{swatch_x} {y - swatch_size / 2}h{swatch_size}v{swatch_size}h-{swatch_size}z"
    svg.add("<path d='{square}' fill='{ribbon_color(colors[berth.sleeper], 0)}'/>")
  }

  svg
}

fn place_numbers(place_count: Size, frame: Frame) -> Text {
  var svg = ""
  for place in 0..place_count {
    number = "{place + 1}"
    x = lettering_end - layout.room_for(number, text_size)
    svg.add(text("place", x, frame.row_y(place) + baseline_drop, number))
  }

  svg
}

// A tick stands this far off from its panel.
const tick_clearance = 4

// An upright line, which goes up from `y` if its length is negative.
fn tick(x: Int, y: Int, length: Int) -> Text {
  "<path d='M{x} {y}v{length}' stroke='#c4b393' stroke-width='2'/>"
}

// The clock is above a panel. Its y is from the panel's upper edge.
const beats_per_clock_tick = 5 * beats_per_second
const clock_tick_length = 30
const clock_baseline = -13

fn clock_marks(panel: Panel) -> Text {
  var svg = ""
  for column in 0..panel.beats.size by beats_per_clock_tick {
    x = column * column_width
    svg.add(tick(x, -tick_clearance, -clock_tick_length))
    svg.add(text("clock", x + layout.tick_margin, clock_baseline, clock(panel.first + column)))
  }

  svg
}

// From a panel's lower edge to the baseline of its first line of marks.
const first_mark_drop = 36

fn mark_below(frame: Frame, class: Str, x: Int, line: Int, words: Str) -> Text {
  drop = first_mark_drop + layout.mark_height * line
  tick(x, frame.height + tick_clearance, drop)
    + text(class, x + layout.tick_margin, frame.height + drop, words)
}

fn river_marks(trip: Voyage, frame: Frame, panel: Panel) -> Text {
  rockings = trip.rockings.filter(rocking => panel.shows(rocking.beat))
  var svg = ""
  for i, rocking in rockings.sorted_by(rocking => rocking.beat) {
    x = (rocking.beat - panel.first) * column_width
    arrows = voyage.arrows_for(rocking.heading, rocking.strength)
    svg.add(mark_below(frame, "river", x, i % frame.river_lines, "{rocking.cause.name} {arrows}"))
  }

  svg
}

fn move_marks(trip: Voyage, frame: Frame, panel: Panel) -> Text {
  var svg = ""
  for mark in layout.mark_moves(trip, panel.beats).sorted_by(mark => mark.x) {
    svg.add(mark_below(frame, "move", mark.x, frame.river_lines + mark.line, mark.words))
  }

  svg
}

// All that's written around a panel.
fn captions(trip: Voyage, frame: Frame, colors: Colors, panel: Panel) -> Text {
  var svg = names(trip, frame, colors, panel)
  if not trip.has_fixed_deck() { svg.add(place_numbers(trip.place_count, frame)) }
  svg.add(clock_marks(panel))
  svg.add(river_marks(trip, frame, panel))
  svg.add(move_marks(trip, frame, panel))
  svg
}

pub fn write_svg<E>(trip: Voyage, beats: [Beat], add: fn([u8]) fails E) {
  proved require every beat in beats { deck.is_honest(beat) }

  frame = layout.frame_for(trip, beats)
  colors = choose_colors(trip, beats)
  add(opening(trip, beats, frame))
  for index in 0..layout.panel_count(beats.size) {
    panel = Panel(beats, index)
    add("<g class='panel' transform='translate({frame.left} {layout.panel_y(frame, index)})'>\n")
    add(captions(trip, frame, colors, panel))
    add("<svg width='{panel_width}' height='{frame.height}'><use href='#water'/></svg>\n")
    add("<g transform='translate(0 {-frame.top})'>\n")
    for berth in panel.beats[0].berths.value + newcomers(panel.beats[1..]) {
      add(ribbon(panel, berth, colors[berth.sleeper]))
    }

    add(gold(trip, panel))
    add("</g></g>\n")
  }

  add("</svg>\n")
}
