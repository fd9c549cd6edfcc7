// The mosaic's ground: the black Rio Negro above and the sand-colored Solimões below, meeting in
// waves like those of the pavement outside the opera house in Manaus.
import math { tau }
import random

const tile = 12

// The waves are much broader than a hammock's swing, so that they aren't taken for ribbons.
const wavelength = 1152
const swell = 84  // How far a wave rises.

const blacks: List<Text> = ["#131418", "#191b20", "#202228", "#0e0f12", "#26282e"]
const sands: List<Text> = ["#b9a888", "#af9d7d", "#c2b294", "#a69476", "#b4a48a"]

// A course is one wavy row of tiles. Each color has this many, which are laid again and again.
const variants = 7

// The courses in one band of black and one of sand together.
const band_pair = 24

fn wave_y(x: Int) -> F64 { F64(swell) * (tau * F64(x) / F64(wavelength)).sin() }

// The tiles of each shade make one path, over a strip of grout.
fn course(id: Str, shades: [Text], grout: Str, width: Int, edit rng: random.Rng) -> Text {
  var outlines = List.filled(shades.size, Text()), x = -rng.below(tile)
  while x < width {
    next = x + tile + rng.between(-2, 3)
    rise = wave_y(next) - wave_y(x)
    edit outline = outlines[rng.below(shades.size)]
    outline.add("M{x} {wave_y(x).to_fixed(1)}l{next - x} {rise.to_fixed(1)}")
    outline.add("v{tile}l{x - next} {(-rise).to_fixed(1)}z")
    x = next
  }

  var svg = "<g id='{id}' stroke='{grout}' stroke-width='1.2'>"
  for i, outline in outlines { svg.add("<path fill='{shades[i]}' d='{outline}'/>") }
  svg + "</g>\n"
}

// The bands of sand grow wider on the way down.
fn is_sand(row: Int, row_count: Int) -> Bool {
  band_count = row_count.ceil_div(band_pair)
  sand_rows = band_pair * (row / band_pair + 1) / (band_count + 1)
  row % band_pair >= band_pair - sand_rows
}

// Defines `#water`, which covers at least this much from the origin.
pub fn definitions(width: Int, height: Int) -> Text {
  var rng = random.new(1896), svg = ""
  for variant in 0..variants {
    svg.add(course("black{variant}", blacks, "#060607", width, edit rng))
    svg.add(course("sand{variant}", sands, "#7d705a", width, edit rng))
  }

  svg.add("<g id='water'>")
  row_count = (height + 2 * swell).ceil_div(tile)
  for row in 0..row_count {
    color = if is_sand(row, row_count) { "sand" } else { "black" }
    svg.add("<use href='#{color}{row % variants}' y='{row * tile - swell}'/>")
  }

  svg + "</g>\n"
}
