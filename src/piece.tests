import ./deck { Bump, Rope }
import ./voyage { Cause, Heading, Strength }

test "on a calm river nobody stirs" {
  trip = voyage.parse("deck C4~100 | D4~50")
  berths = Frozen.of(trip.first_berths())
  expect sail(trip) == List.filled(32, Beat { berths, offsets: [0, 0], bumps: [] })
}

test "the last swing dies away to nothing, and the piece ends four seconds later" {
  line = "0:01 {each(Cause.all).name} {each(">", "<<<<<")}"
  beats = sail(voyage.parse("deck C4~{each(10, 100, 1000)} | D4~150\n{line}"))
  last_stir = beats.find_last_where(beat => beat.offsets != [0, 0]) else panic("they stir")
  expect beats[last_stir].offsets.all(offset => offset.abs() < deck.gap / 20)

  // A hammock can be back at its place of rest for a few beats before its speed is gone too.
  expect 32 < beats.size - 1 - last_stir <= 40
}

test "one barge builds a dozen sleepers into a long peal, which dies away" {
  sleepers = List.filled_by(12, place => "C4~{220 - 13 * place}").join("|")
  beats = sail(voyage.parse("deck {sleepers}\n0:00 barge >>>"))
  bumps_in = beats.chunks(10 * deck.beats_per_second).map(ten => ten.sum(beat => beat.bumps.size))
  expect bumps_in[0] < bumps_in[1] < bumps_in[2]
  expect bumps_in[4] > 10 and bumps_in.last() == 0
  for left in 0..11 {
    expect beats.any(beat => beat.bumps.any(bump => bump.left == left))
  }
}

test "the deck settles within ten minutes of the worst pounding" {
  (rope, seconds_apart) = each((10, 1), (100, 4), (1000, 12))
  var text = "deck C4~{rope} | D4~{rope}\n"
  for count in 0..100 {
    text += "{voyage.format_time(count * seconds_apart * 8)} roll >>>>>\n".repeat(30)
  }

  expect sail(voyage.parse(text)).size < (100 * seconds_apart + 600) * deck.beats_per_second
}

// How many times a sleeper swings through the middle.
fn passes(beats: [Beat], place: Size) -> Int {
  beats.chunks_by(beat => beat.offsets[place] > 0).size - 1
}

test "each sleeper swings on their own rope" {
  // In the first five seconds, nobody has come to rest yet.
  beats = sail(voyage.parse("deck C4~25 | D4~10 | E4~50\n0:00 roll >"))[..40]
  expect beats.all(beat => beat.bumps.is_empty())
  expect passes(beats, 1) > passes(beats, 0) > passes(beats, 2)
}

test "a log's shove reaches the far end through unequal ropes" {
  (arrows, order) = each((">>>>>", [0, 1, 2, 3]), ("<<<<<", [3, 2, 1, 0]))
  beats = sail(voyage.parse("deck C4~250 | C4~90 | C4~600 | C4~140 | C4~200\n0:00 log {arrows}"))
  var reached = List<Int>()
  for beat in beats {
    for bump in beat.bumps { _ = reached.push_unique(bump.left) }
  }

  expect reached == order
}

type EarlyBeat = Int where 0 <= it < 60 * deck.beats_per_second
data Line { beat: EarlyBeat, cause: Cause, heading: Heading, strength: Strength }

fn Line.written(self) -> Text {
  "{voyage.format_time(@beat)} {@cause.name} {voyage.arrows_for(@heading, @strength)}"
}

// Each bump and its beat, in a voyage with these ropes and these lines.
fn music(ropes: [Rope], lines: [Line]) -> List<(Int, Bump)> {
  var text = "deck {ropes.map(rope => "C4~{rope}").join("|")}\n", bumps = List<(Int, Bump)>()
  for line in lines { text += "{line.written()}\n" }
  for at, beat in sail(voyage.parse(text)) {
    for bump in beat.bumps { bumps.push((at, bump)) }
  }

  bumps
}

test "a line changes no bump before its time, wherever it's written" (
  ropes: [Rope; 3],
  lines: [Line; 3],
) {
  whole = music(ropes, lines)
  expect music(ropes, lines.reversed()) == whole
  expect music(ropes, lines[1..]).filter(bump => bump.0 < lines[0].beat)
    == whole.filter(bump => bump.0 < lines[0].beat)
}

fn swings(text: Str) -> List<List<Int>> { sail(voyage.parse(text)).map(beat => beat.offsets) }

test "a log knocks whoever is nearest its end" {
  line = "0:01 log {each(">>>", "<<<")}"
  expect swings("deck - | - | C4~100 | D4~140 | -\n{line}")
    == swings("deck C4~100 | D4~140\n{line}")
}

test "a wave takes as long to pass an empty place as a taken one" {
  (arrow, first_stir) = each((">", 8), ("<", 4))
  offsets = swings("deck - | - | C4~100 | -\n0:00 wake {arrow.repeat(5)}")
  expect offsets.find_where(row => row != [0]) == first_stir
}

test "neighbors across empty places bump after a longer swing" {
  (empty_places, room) = each((1, 261_111), (2, 422_222))
  beats = sail(voyage.parse("deck C4~400 | {"- | ".repeat(empty_places)}D4~100\n0:00 log >>>>>"))
  expect beats.first_where(beat => not beat.bumps.is_empty()) is some(beat)
    and beat.offsets == [room, 0]
}

test "a boarding or a leaving changes no swing or bump before its time" (
  ropes: [Rope; 3],
  line: Line,
  at: EarlyBeat,
  is_leaving: Bool,
) {
  text =
    "deck C4~{ropes[0]} | - | C4~{ropes[1]} | C4~{ropes[2]}\n0:00 log <<<<<\n{line.written()}\n"
  booking = if is_leaving { "leave 3" } else { "board 2 D4~100" }
  without = sail(voyage.parse(text))
  with_it = sail(voyage.parse("{text}{voyage.format_time(at)} {booking}"))
  end = min(at, without.size)
  expect with_it[..end] == without[..end]
  expect with_it[end..at].all(beat => beat.bumps.is_empty())
}

test "somebody who comes and goes out of reach doesn't change how another settles" {
  text = "deck C4~300{" | -".repeat(30)}\n0:00 wake >>>\n"
  alone = swings(text).map(row => row[0])
  visited = swings("{text}0:05 board 31 D4~100\n0:{each(10, 17)} leave 31").map(row => row[0])
  expect visited == alone
}

test "the closing four seconds come after the last boarding or leaving" {
  beats = sail(voyage.parse("deck C4~100 | -\n0:10 {each("leave 1", "board 2 D4~100")}"))
  expect beats.size == 81 + 32 and beats[80].moves.size == 1
  expect beats[81..].all(beat => beat.moves.is_empty() and beat.berths == beats[80].berths)
}

test "an end changes nothing but how long the deck rests" (
  ropes: [Rope; 2],
  line: Line,
  leaves_at: EarlyBeat,
  end: u8,
) {
  text = """
    deck C4~{ropes[0]} | D4~{ropes[1]}
    {line.written()}
    {voyage.format_time(leaves_at)} leave 2
    """
  without = sail(voyage.parse(text))
  with_it = sail(voyage.parse("{text}\nend {voyage.format_time(5 * Int(end))}"))
  settled = without.size - 32
  expect with_it[..settled] == without[..settled]
  expect with_it[settled..].all(beat => beat == without[settled])
}

fn beats_until(end: Size, text: Str) -> Size {
  sail(voyage.parse("{text}\nend {voyage.format_time(end)}")).size
}

test "an end is kept to the beat once the deck has settled, and waits for that until then" {
  text = each(
    "deck C4~100",
    "deck C4~100 | E4~140\n0:01 log >>",
    "deck C4~100 | E4~140\n0:01 log >>\n2:00 wake <",
    "deck C4~100 | -\n0:10 board 2 E4~140",
  )
  settled = sail(voyage.parse(text)).size - 32
  for later in [0, 1, 31, 32, 33, 999] {
    expect beats_until(settled + later, text) == settled + later
  }

  for end in [0, settled / 2, max(settled - 1, 0)] { expect beats_until(end, text) == settled }
}

test "an end doesn't bring the fade over a bump, even if the deck is empty just after it" {
  // They bump in beat 2.
  text = "deck C4~100 | E4~100\n0:00 log >>\n0:00.375 leave 1\n0:00.375 leave 2"
  expect [0, 4, 34, 35, 36].map(end => beats_until(end, text)) == [35, 35, 35, 35, 36]
}
