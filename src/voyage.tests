const example = """
  // A short trip.
  title Night boat #3
  engine\tG1

  deck Dona Iara D3~180 gong | F#4~90|-|Zé Bb4~10  marimba  // from the bow
  1:05.5 barge >>>
  1:30   leave 3
  end\t3:00.07  // The length of the film.
  0:02   log   <
  0:40   board  3  Seu Chico C2~120 gong
  """

test "every part of the notation is read" {
  expect parse(example) == Voyage {
    title: "Night boat #3",
    engine: 31,
    place_count: 4,
    sleepers: [
      Sleeper { label: "Dona Iara D3", key: 50, rope: 180, voice: :gong, place: 0 },
      Sleeper { label: "F#4", key: 66, rope: 90, voice: :bell, place: 1 },
      Sleeper { label: "Zé Bb4", key: 70, rope: 10, voice: :marimba, place: 3 },
      Sleeper {
        label: "Seu Chico C2",
        key: 36,
        rope: 120,
        voice: :gong,
        place: 2,
        boards_at: 320,
        leaves_at: 720,
      },
    ],
    rockings: [
      Rocking { beat: 524, cause: :barge, heading: :to_stern, strength: 3 },
      Rocking { beat: 16, cause: :log, heading: :to_bow, strength: 1 },
    ],
    end: 1441,
  }
}

test "a file from Windows reads the same" {
  expect parse("\u{feff}" + example.replace("\n", "\r\n")) == parse(example)
}

test "the engine takes the lowest sleeper's note unless it's given one" {
  expect parse("deck A4~100 | D3~100").engine == 38
  expect parse("deck A0~100").engine == 33
  expect parse("deck D3~100 | -\n0:00 board 2 C2~100\n0:00 leave 1").engine == 38
}

test "the end may go on any line, or be left out" {
  var lines: List<Text> = ["title Trio", "deck C4~100", "0:01 log >", "0:02 leave 1"]
  without = parse(lines.join("\n"))
  lines.insert(each(0..=lines.size), "end 3:00")
  expect without.end is none
  expect parse(lines.join("\n")) == Voyage { ..without, end: 1440 }
}

fn complaint(text: Str) -> Text {
  _ = parse(text) catch e { return "{e}" }
  "no mistake"
}

test "a mistake is reported with its line" {
  (text, start) = each(
    ("", "there's no deck line"),
    ("\ndeck", "line 2: expected a sleeper"),
    ("deck D3~100 |", "line 1: expected a sleeper"),
    ("deck - | -", "line 1: the deck needs at least one sleeper"),
    ("deck D3~100 | --", "line 1: expected a sleeper"),
    ("deck D3~100 A3~100", "line 1: put a | between"),
    ("deck H3~100", "line 1: 'H3' isn't a pitch"),
    ("deck ~100", "line 1: '' isn't a pitch"),
    ("deck D3~9", "line 1: '9' isn't a rope"),
    ("deck D3~1001", "line 1: '1001' isn't a rope"),
    ("deck D3~99999999999999999999", "line 1: '99999999999999999999' isn't a rope"),
    ("deck D3~100 harp", "line 1: 'harp' isn't bell"),
    ("deck D3~100\ndeck D3~100", "line 2: there's already a deck"),
    ("title a\ntitle b", "line 2: there's already a title"),
    ("title a\u{1}", "line 1: there's a character"),
    ("title a\u{ffff}", "line 1: there's a character"),
    ("engine D2\nengine D2", "line 2: there's already an engine"),
    ("engine loud", "line 1: 'loud' isn't a pitch"),
    ("deck Ana C4~100\nend 1:00\nend 1:00", "line 3: there's already an end"),
    ("end 0:00\nend 1:00", "line 2: there's already an end"),
    ("deck Ana C4~100\nend 360:00", "line 2: '360:00' isn't a time"),
    ("deck Ana C4~100\n0:01 roll >\nend", "line 3: '' isn't a time"),
    ("end // 3:00", "line 1: '' isn't a time"),
    ("end 180", "line 1: '180' isn't a time"),
    ("end 3:00 sharp\ndeck Ana C4~100", "line 1: '3:00 sharp' isn't a time"),
    ("end 3:00.5 1", "line 1: '3:00.5 1' isn't a time"),
    ("end 3:00", "there's no deck line"),
    ("hammock D3~100", "line 1: expected title"),
    ("0:01 roll >\ndeck D3~100", "line 1: hang the deck"),
    ("deck D3~100\n0:01 roll", "line 2: expected a time, a cause"),
    ("deck D3~100\n5 roll >", "line 2: '5' isn't a time"),
    ("deck D3~100\n0:01 storm >", "line 2: 'storm' isn't roll"),
    ("deck D3~100\n0:01 roll ><", "line 2: '><' isn't one to five"),
    ("deck D3~100\n0:01 roll <<<<<<", "line 2: '<<<<<<' isn't one to five"),
    ("deck D3~100\n0:01 roll 3", "line 2: '3' isn't one to five"),
  )

  expect complaint(text).first_bytes(start.size) == start
}

test "a mistake in a boarding or a leaving goes by the written times, and has its line" {
  (lines, start) = each(
    (
      "0:30 board 2 Bia E4~100\n0:10 board 2 Rosa G4~150\n0:40 leave 2",
      "line 2: place 2 is taken by Rosa G4",
    ),
    ("0:10 board 2 Bia E4~100\n0:10 leave 2", "line 3: place 2 is empty"),
    ("0:10.05 board 2 E4~100\n0:10 board 2 G4~100", "line 3: place 2 is taken by E4"),
    ("0:10 board 1 E4~100\n0:10.06 leave 1", "no mistake"),
    ("0:10 board 1 E4~100\n0:10.07 leave 1", "line 2: place 1 is taken by Ana C4"),
    ("0:10 leave 1\n0:10 leave 1", "line 3: place 1 is empty"),
    ("0:20 leave 3\n0:10 leave 2", "line 3: place 2 is empty"),
    ("0:10 leave 0", "line 2: there's no place 0"),
    ("0:10 board 3 E4~100", "line 2: there's no place 3"),
    ("0:10 leave 9223372036854775808", "line 2: expected the number of a place"),
    ("0:10 leave -1", "line 2: expected the number of a place"),
    ("0:10 leave", "line 2: expected the number of a place"),
    ("0:10 board E4~100", "line 2: expected the number of a place"),
    ("0:10 leave 1 Ana", "line 2: leave takes only a place"),
    ("0:10 board 2", "line 2: expected a sleeper"),
    ("0:10 board 2 -", "line 2: expected a sleeper"),
    ("0:10 board 2 - | E4~100", "line 2: board takes one sleeper"),
    ("0:10 board 2 E4~9", "line 2: '9' isn't a rope"),
    ("360:00 leave 1", "line 2: '360:00' isn't a time"),
  )

  expect complaint("deck Ana C4~100 | -\n{lines}").first_bytes(start.size) == start
}

test "a name can't begin with a dash, and on the deck that's likely a forgotten |" {
  slip = "title A Slip\ndeck Ana C4~100 | - Bia E4~140 | Caio G4~120\n0:30 leave 3\n"
  expect complaint(slip)
    == "line 2: a name can't begin with -, so put a | after the empty place in '- Bia E4~140'"
  expect complaint("deck Ana C4~100 | -\n0:01 log >\n0:10 board 2 -Bia E4~140\n")
    == "line 3: a name can't begin with -, as it does in '-Bia E4~140'"
}

table Entry | words: Str {
  empty     | "-"
  nameless  | "E4~140"
  named     | "Bia E4~140"
  voiced    | "Zé-Rui G4~120 gong"
}

test "whichever | is forgotten, the deck is refused and never renumbered" (row: [Entry; 4]) {
  entries = row.map(entry => Text(entry.words)) + ["Ana C4~100"]
  expect parse("deck {entries.join(" | ")}").place_count == 5
  at = each(1..5)
  slip = "{entries[..at].join(" | ")}{each("", " ", "\t")}{entries[at..].join(" | ")}"
  expect complaint("title A Slip\ndeck {slip}").starts_with("line 2: ")
}

test "blank lines and comments count toward a mistake's line, and the first mistake is reported" {
  var lines: List<Text> = example.lines().map(line => "{line}")
  index = each(0..=lines.size)
  lines.insert(index, "storm")
  text = (lines + ["squall"]).join(each("\n", "\r\n"))
  expect complaint(text)
    == "line {index + 1}: expected title, engine, end, deck or a time such as 0:30, but found 'storm'"
}

test "a time goes to the nearest beat" {
  expect ["0:00", "0:00.06", "0:00.07", "0:00.999", "359:59"].filter_map(time => parse_time(time))
    == [0, 0, 1, 8, 172_792]
  expect parse_time(each("0:5", "0:60", "360:00", "0:00.", "0:00.1234", "0:-1", "1:00:00")) is none
}

test "a time that's printed reads back" (beat: u16) {
  expect parse_time(format_time(beat)) == Int(beat)
}

test "a damaged voyage is read or refused, and never panics" (position: u16, new_byte: u8?) {
  var bytes = copy example.bytes
  index = Int(position) % bytes.size
  if new_byte is some(byte) { bytes[index] = byte } else { bytes.truncate(index) }
  _ = complaint(bytes.utf8_lossy())
}

test "no voyage begins like a sound or a score" (rest: Text) {
  expect complaint("{each("RIFF", "<svg")}{rest}\n{example}").starts_with("line 1: ")
}

test "a comment doesn't swallow the lines after a carriage return" {
  expect complaint("deck C4~100 | E4~100  // Two.\r0:01 log >>\r").starts_with("line 1: ")
}

test "whatever an editor shows as a line break, the line after it is read or the voyage refused" {
  line_break = each("\n", "\r\n", "\r", "\u{b}", "\u{c}", "\u{85}", "\u{2028}", "\u{2029}")
  lines = example.lines()
  at = each(1..lines.size)
  trip = parse("{lines[..at].join("\n")}{line_break}{lines[at..].join("\n")}") catch e {
    expect e.line_number == at and not line_break.ends_with("\n")
    return
  }

  expect trip == parse(example)
}
