import ./deck { Rope }
import ./piece
import ./voyage { Cause, Strength }

fn draw(trip: Voyage) -> Text {
  var bytes = List<u8>()
  write_svg(trip, piece.sail(trip), chunk => bytes.extend(chunk))
  bytes.into_text() else panic("an SVG file is text")
}

fn attribute(element: Str, name: Str) -> Int {
  (element.cut_text(" {name}='").1 else "").cut('\'').0.to_int() else panic("it has no {name}")
}

// Each gold tile's beat and upper edge, read back from the file as 240 columns of 12 to a panel.
fn gold_in(svg: Str) -> List<(Int, Int)> {
  var found = List<(Int, Int)>()
  for index, panel in svg.split_text("<g class='panel'")[1..] {
    for tile in panel.split_text("<rect class='gold'")[1..] {
      x = attribute(tile, "x")
      expect x % 12 == 0 and 0 <= x < 240 * 12
      found.push((240 * index + x / 12, attribute(tile, "y")))
    }
  }

  found
}

type Second = Int where 0 <= it < 60

// test/look_at_the_score.py checks the tiles against the ribbons as they're drawn.
test "the gold tiles are the bumps, each in its own beat and where its two hammocks meet" (
  ropes: [Rope; 4],
  second: Second,
  cause: Cause,
  strength: Strength,
) {
  row = ropes.map(rope => "C4~{rope}").join("|")
  trip = voyage.parse("deck {row}\n0:{second.zero_pad(2)} {cause.name} {">".repeat(strength)}")
  var expected = List<(Int, Int)>()
  for at, beat in piece.sail(trip) {
    for left in 0..3 {
      if beat.offsets[left] - beat.offsets[left + 1] == deck.gap {
        expected.push((at, layout.ribbon_y(left, beat.offsets[left])))
      }
    }
  }

  expect gold_in(draw(trip)) == expected
}

test "each sleeper has a tile for every beat, on water of both colors" {
  svg = draw(voyage.parse("deck C4~100 | D4~100"))
  expect svg.count("<path fill='hsl(") == 2 * piece.closing_beats
  expect svg.contains("<use href='#black") and svg.contains("<use href='#sand")
  expect gold_in(svg).is_empty()
}

test "names and titles can't become markup" {
  svg = draw(voyage.parse("title <b>&\ndeck <i> C4~100 | D4~100\n0:00 log <<"))
  expect svg.contains("&lt;b&gt;&amp;") and svg.contains("log &lt;&lt;")
  expect not svg.contains("<b>") and not svg.contains("<i>")
}

// The widths are those of DejaVu Serif.
test "a name and a title in capitals are on the page" {
  title = "THE NIGHT BOAT FROM MANAUS TO PARINTINS AND HOME AGAIN BY MOONLIGHT"
  svg = draw(voyage.parse("title {title}\ndeck DONA MARIA DA CONCEIÇÃO MOURA D3~220"))
  left = attribute(svg.split_text("<text class='title'")[1], "x")
  expect left + attribute(svg.split_text("<text class='name'")[1], "x") >= 626
  expect left + 3495 <= attribute(svg.split_text("<rect")[1], "width")
}

test "three things that rock the boat at once are written in three places" {
  svg = draw(voyage.parse("deck C4~100\n0:02 log >>>\n0:02 roll >\n0:02 wake <<"))
  marks = svg.split_text("<text class='river'")[1..].map(mark => attribute(mark, "y"))
  expect marks.size == 3 and Set.of(marks).size == 3
}

test "a ribbon runs only while its sleeper is aboard, and the heading counts those who ever are" {
  svg = draw(voyage.parse("deck C4~100 | -\n0:01 leave 1\n0:29 board 2 D4~100\n0:31 leave 2"))
  expect svg.count("<path fill='hsl(") == 8 + 16 and svg.contains(">2 sleepers ·")
  missed = "deck C4~400 | -\n0:01 log >>>>>\n0:02 board 2 E4~100\n0:03 leave 2"
  expect draw(voyage.parse(missed)).contains(">1 sleeper ·")
}

test "a move is marked at its moment, and the name in it can't become markup" {
  svg = draw(voyage.parse("deck C4~100 | -\n0:01 board 2 <b> E4~100"))
  mark = svg.split_text("<text class='move'")[1]
  expect attribute(mark, "x") == 8 * 12 + 10 and mark.contains(">&lt;b&gt; E4 boards · place 2<")
}
