import ./deck { Bump }
import ./listening { level_at }
import ./pitch { Key }
import ./voyage

// Five seconds on a deck of three, with a bump at each (beat, left, force).
fn beats_with(bumps: [(Int, Size, Int)]) -> List<Beat> {
  var beats = List.filled(8 + river.closing_beats, Beat { offsets: [0, 0, 0], bumps: [] })
  for (at, left, force) in bumps { beats[at].bumps.push(Bump { left, force }) }
  beats
}

fn mono(trip: Voyage, beats: [Beat]) -> List<F64> {
  var samples = List<F64>()
  mix(trip, beats, block => samples.extend(block.map(sample => sample.left + sample.right)))
  samples
}

fn wav(trip: Voyage, beats: [Beat]) -> List<u8> {
  var bytes = List<u8>()
  write_wav(trip, beats, piece => bytes.extend(piece))
  bytes
}

const trio = "deck C4~100 | F4~100 | A4~100"

test "a bump rings both neighbors' notes and nobody else's" {
  left: Size = each(0, 1)
  samples = mono(voyage.parse(trio), beats_with([(2, left, 0)]))
  for place, key in [60, 65, 69] {
    level = level_at(samples[12_000..24_000], pitch.hertz(Key(key)))
    if place == left or place == left + 1 { expect level > 0.3 } else { expect level < 0.03 }
  }
}

test "the faintest bump is heard from its beat's first sample, even just after the hardest" {
  sleeper = "{each("A0", "C4", "C8")}~100 {each("bell", "gong", "marimba")}"
  trip = voyage.parse("deck {sleeper} | {sleeper} | {sleeper}")
  without = mono(trip, beats_with([(2, 0, 9 * deck.gap)]))
  with_it = mono(trip, beats_with([(2, 0, 9 * deck.gap), (3, 0, 0)]))
  expect with_it[..18_000] == without[..18_000]
  expect with_it[18_000] != without[18_000]

  // Within five milliseconds, it adds something louder than the engine's note in both channels.
  added = List.filled_by(240, i => (with_it[18_000 + i] - without[18_000 + i]).abs())
  expect added.any(level => level > 3.0 * engine_level)
}

test "a harder bump is louder" {
  expect loudness(0) < loudness(deck.gap / 10) < loudness(deck.gap) <= 1.0
}

test "the engine drones when nobody bumps, and the piece starts and ends in silence" {
  samples = mono(voyage.parse("engine A1\n{trio}"), beats_with([]))
  expect level_at(samples[sample_rate..2 * sample_rate], 55.0) > engine_level
  expect samples.first() == 0.0 and samples.last() == 0.0
}

test "the file is 16-bit stereo at 48 kHz, and its peak is just under full scale" {
  bytes = wav(voyage.parse(trio), beats_with([(1, 0, deck.gap), (1, 1, deck.gap)]))
  expect bytes.size == 44 + 5 * 48_000 * 4
  expect bytes[..4] == "RIFF".bytes and bytes.le32(4) == u32(bytes.size - 8)
  expect bytes[8..16] == "WAVEfmt ".bytes
  expect bytes[16..36] == [16, 0, 0, 0, 1, 0, 2, 0, 0x80, 0xbb, 0, 0, 0, 0xee, 2, 0, 4, 0, 16, 0]
  expect bytes[36..40] == "data".bytes and bytes.le32(40) == u32(bytes.size - 44)
  levels = bytes[44..].chunks(2).map(pair => Int(i16.wrap(Int(pair[0]) + 256 * Int(pair[1]))).abs())
  expect levels.max() == 30_000
}

test "a piece that a WAV file can't hold is refused" {
  expect header(178_956).size == 44
  expect header(178_957) fails TooLong {}
}
