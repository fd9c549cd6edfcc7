import random
import ./listening { level_at }
import ./motor { engine_level }
import ./pitch { Key }
import ./voyage

// A beat in which up to a dozen sleepers hang side by side.
fn calm_beat() -> Beat {
  berths = List.filled_by(12, i => deck.Berth { sleeper: i, place: i, rope: 100 })
  Beat { berths: Frozen.of(berths), offsets: List.filled(12, 0), bumps: [] }
}

// Some beats with a bump at each (beat, left, force), and then the closing fade's four seconds.
fn beats_with(bumps: [(Int, Size, Int)], beats_before_fade: Size = 8) -> List<Beat> {
  var beats = List.filled(beats_before_fade + piece.closing_beats, calm_beat())
  for (at, left, force) in bumps { beats[at].bumps.push(deck.Bump { left, force }) }
  beats
}

fn mono(trip: Voyage, beats: [Beat]) -> List<F64> {
  var samples = List<F64>()
  mix(trip, beats, block => samples.extend(block.map(sample => sample.left + sample.right)))
  samples
}

fn wav(trip: Voyage, beats: [Beat]) -> List<u8> {
  var bytes = List<u8>()
  write_wav(trip, beats, chunk => bytes.extend(chunk))
  bytes
}

const trio = "deck C4~100 | F4~100 | A4~100"

test "a bump rings both neighbors' notes and nobody else's" {
  left: Size = each(0, 1)
  samples = mono(voyage.parse(trio), beats_with([(2, left, 0)]))
  for place, key in [60, 65, 69] {
    level = level_at(samples[12_000..24_000], pitch.hertz(Key(key)))
    if place == left or place == left + 1 { expect level > 0.3 } else { expect level < 0.03 }
  }
}

test "the faintest bump is heard from its beat's first sample, even just after the hardest" {
  sleeper = "{each("A0", "C4", "C8")}~100 {each("bell", "gong", "marimba")}"
  trip = voyage.parse("deck {sleeper} | {sleeper} | {sleeper}")
  without = mono(trip, beats_with([(2, 0, 9 * deck.gap)]))
  with_it = mono(trip, beats_with([(2, 0, 9 * deck.gap), (3, 0, 0)]))
  expect with_it[..18_000] == without[..18_000]
  expect with_it[18_000] != without[18_000]

  // Within five milliseconds, it adds something louder than the engine's note in both channels.
  added = List.filled_by(240, i => (with_it[18_000 + i] - without[18_000 + i]).abs())
  expect added.any(level => level > 3.0 * engine_level)
}

// How much louder a note is just after a beat starts than just before.
fn swell(samples: [F64], beat: Int, key: Key) -> F64 {
  start = beat * samples_per_beat
  before = level_at(samples[start - 2400..start], pitch.hertz(key))
  level_at(samples[start..start + 2400], pitch.hertz(key)) - before
}

test "sleepers who share a pitch don't cancel each other's note" {
  sleeper = "C6~100 {each("marimba", "bell", "gong")}"
  trip = voyage.parse("deck F4~100 | {sleeper} | C6~100 marimba")
  later = each(3..8)
  expect swell(mono(trip, beats_with([(0, 0, 0), (later, 1, 0)])), later, 84) > 0.3
}

test "on a deck in unison, every bump makes the note swell" {
  row = [100, 130, 140, 80].map(rope => "C4~{rope} marimba").join("|")
  trip = voyage.parse("deck {row}\n0:01 log >>>")
  beats = piece.sail(trip)
  samples = mono(trip, beats)
  for at, beat in beats {
    if not beat.bumps.is_empty() { expect swell(samples, at, 60) > 0.3 }
  }
}

type Excerpt { samples: List<Stereo> }

// The sound of `count` beats from `first` on. It leaves the mix as soon as it has them, by failing
// with them, so that a test needn't wait for the closing seconds.
fn excerpt(trip: Voyage, beats: [Beat], first: Size, count: Size) -> List<Stereo> {
  var samples = List<Stereo>(), at = 0
  mix(trip, beats, block => {
    if at >= first { samples.extend(block) }
    at += 1
    if at == first + count { fail Excerpt { samples: copy samples } }
  }) catch Excerpt(done) {
    return done.samples
  }

  panic("the beats are in the piece")
}

// The sound of one beat, if the only bumps are these, at each (beat, left, force).
fn staged_sound(beat: Size, trip: Voyage, bumps: [(Int, Size, Int)]) -> List<Stereo> {
  excerpt(trip, beats_with(bumps, beats_before_fade: beat + 1), beat, 1)
}

// The sound of one beat, with the bumps that the voyage's own river brings.
fn sailed_sound(beat: Size, text: Str) -> List<Stereo> {
  trip = voyage.parse("engine A1\n{text}")
  excerpt(trip, piece.sail(trip), beat, 1)
}

// A note's power in both ears together.
fn note_power(block: [Stereo], key: Key) -> F64 {
  level_at(block.map(sample => sample.left), pitch.hertz(key)).powi(2)
    + level_at(block.map(sample => sample.right), pitch.hertz(key)).powi(2)
}

fn power(block: [Stereo]) -> F64 {
  var sum = 0.0
  for sample in block { sum += sample.left.powi(2) + sample.right.powi(2) }
  sum
}

test "the engine doesn't cancel the note of a sleeper who shares its pitch" {
  trip = voyage.parse("deck D2~100 | A4~100")
  at: Size = each(16..24)
  expect note_power(staged_sound(at, trip, [(at, 0, 0)]), 38)
    > note_power(staged_sound(at, trip, []), 38)
}

test "a gong's overtones don't cancel a bump with the sleeper an octave above" {
  trip = voyage.parse("engine E3\ndeck E3~100 gong | E4~100 marimba")
  past: List<(Int, Size, Int)> = [
    (8, 0, 72_997),
    (8, 0, 72_351),
    (9, 0, 28_978),
    (13, 0, 15_294),
    (16, 0, 45_725),
  ]
  without = staged_sound(17, trip, past)
  with_it = staged_sound(17, trip, past + [(17, 0, 0)])
  expect note_power(with_it, 64) > note_power(without, 64)
  expect power(with_it) > power(without)
}

test "a gong's shimmer doesn't cancel a high note that it drifts past within the beat" {
  trip = voyage.parse("engine G#4\ndeck G#6~100 gong | G#4~100 gong | G#5~100")
  past: List<(Int, Size, Int)> = [(4, 1, 11_233), (5, 0, 80_389), (6, 0, 21_249)]
  expect note_power(staged_sound(8, trip, past + [(8, 1, 0)]), 80)
    > note_power(staged_sound(8, trip, past), 80)
}

// A deck of sleepers in any voices. `draw_step` gives each one's semitones above the engine.
fn draw_deck(
  edit rng: random.Rng,
  engine: Key,
  place_count: Size,
  draw_step: fn(edit random.Rng) -> Int,
) -> Voyage {
  sleepers = List.filled_by(place_count, place => {
    key = Key(engine + draw_step(edit rng))
    voyage.Sleeper { label: "", key, rope: 100, voice: voyage.Voice.all[rng.below(3)], place }
  })

  Voyage { title: "", engine, place_count, sleepers, rockings: [] }
}

// Within two octaves of the engine, and half of the time among its overtones.
fn draw_wide_step(edit rng: random.Rng) -> Int {
  if rng.below(2) == 0 { [0, 12, 19, 24][rng.below(4)] } else { rng.below(25) }
}

// Below C3, two keys can be under 8 Hz apart, and one beat is too short to measure them separately.
const lowest_measurable_key = 48

test "whatever is sounding, the faintest bump makes it louder, and each of its notes too" (
  seed: u64,
) {
  set_time_limit(120s)
  var rng = random.new(seed)
  engine = Key(rng.between(21, 84))
  trip = draw_deck(edit rng, engine, 3, draw_wide_step)
  past = List.filled_by(
    rng.below(6),
    _ => (Int(rng.below(8)), Size(rng.below(2)), Int(rng.below(deck.gap))),
  )
  for at in 8..12 {
    without = staged_sound(at, trip, past)
    for left in 0..2 {
      with_it = staged_sound(at, trip, past + [(at, left, 0)])
      expect power(with_it) > power(without)
      for sleeper in trip.sleepers[left..left + 2] {
        if sleeper.key >= lowest_measurable_key {
          expect note_power(with_it, sleeper.key) > note_power(without, sleeper.key)
        }
      }
    }
  }
}

// The two seconds from the start of a beat, through a Hann window. That tells even the lowest note
// from the next.
fn tapered_from(beat: Size, trip: Voyage, beats: [Beat]) -> List<Stereo> {
  samples = excerpt(trip, beats, beat, 16)
  List.filled_by(2 * sample_rate, i => {
    sample = samples[i]
    weight = 1.0 - (pi * F64(i) / F64(sample_rate)).cos()
    Stereo { left: weight * sample.left, right: weight * sample.right }
  })
}

// Compares the notes that one beat's bumps strike with the same piece without those bumps.
fn expect_stronger_notes(beat: Size, trip: Voyage, beats: [Beat]) {
  rest = List.filled(16 + piece.closing_beats, Beat { ..beats[beat], bumps: [] })
  without = tapered_from(beat, trip, beats[..beat] + rest)
  with_them = tapered_from(beat, trip, beats[..beat + 1] + rest)
  expect not beats[beat].bumps.is_empty()
  for bump in beats[beat].bumps {
    for sleeper in trip.sleepers[bump.left..bump.left + 2] {
      expect note_power(with_them, sleeper.key) > note_power(without, sleeper.key)
    }
  }
}

test "in the bass, a bump doesn't silence a note that's a semitone from a louder one" {
  (text, beat) = each(
    ("deck D2~60 | E2~150 gong | F2~290\n0:03 log >>>>", 217),
    ("deck B1~200 | C2~160 | E2~120 gong\n0:03 log >>>", 202),
    ("deck B1~100 gong | C2~70\n0:03 log >>>>>", 190),
  )

  trip = voyage.parse(text)
  expect_stronger_notes(beat, trip, piece.sail(trip))
}

// Notes this far above the engine meet or nearly meet each other, their overtones and the engine's.
fn draw_close_step(edit rng: random.Rng) -> Int {
  [0, 0, 0, 1, 1, 1, 2, 3, 12, 13, 19, 24][rng.below(12)]
}

// Up to 20 beats of bumps. The last has at least one, and they're the faintest, which are the
// easiest to lose.
fn draw_peal(edit rng: random.Rng, pair_count: Int) -> List<Beat> {
  var beats = List.filled(rng.below(20), calm_beat()), last = calm_beat()
  for edit beat in beats {
    for left in 0..pair_count {
      if rng.below(4) == 0 {
        beat.bumps.push(deck.Bump { left, force: rng.below(deck.gap) })
      }
    }
  }

  sure = rng.below(pair_count)
  for left in 0..pair_count {
    if left == sure or rng.below(2) == 0 { last.bumps.push(deck.Bump { left, force: 0 }) }
  }

  beats + [last]
}

test "at every pitch, a bump strengthens both its notes, alone or in a chord" (seed: u64) {
  set_time_limit(120s)
  var rng = random.new(seed)
  for _ in 0..4 {
    // Half of these decks start in the lowest octave.
    engine = Key(rng.between(21, if rng.below(2) == 0 { 32 } else { 84 }))
    place_count = rng.between(2, 5)
    trip = draw_deck(edit rng, engine, place_count, draw_close_step)
    beats = draw_peal(edit rng, place_count - 1)
    expect_stronger_notes(beats.size - 1, trip, beats)
  }
}

test "a knock isn't canceled by what's left of one in the beat before" {
  samples = mono(voyage.parse(trio), beats_with([(2, 0, each(0, 9999, deck.gap)), (3, 1, 0)]))
  expect level_at(samples[18_000..18_480], 1730.0) > 0.1
}

test "a harder bump is louder" {
  expect loudness(0) < loudness(deck.gap / 10) < loudness(deck.gap) <= 1.0
}

test "the engine drones when nobody bumps, and the piece starts and ends in silence" {
  samples = mono(voyage.parse("engine A1\n{trio}"), beats_with([]))
  expect level_at(samples[sample_rate..2 * sample_rate], 55.0) > engine_level
  expect samples.first() == 0.0 and samples.last() == 0.0
}

test "the file is 16-bit stereo at 48 kHz, and its peak is just under full scale" {
  bytes = wav(voyage.parse(trio), beats_with([(1, 0, deck.gap), (1, 1, deck.gap)]))
  expect bytes.size == 44 + 5 * 48_000 * 4
  expect bytes[..4] == "RIFF".bytes and bytes.le32(4) == u32(bytes.size - 8)
  expect bytes[8..16] == "WAVEfmt ".bytes
  expect bytes[16..36] == [16, 0, 0, 0, 1, 0, 2, 0, 0x80, 0xbb, 0, 0, 0, 0xee, 2, 0, 4, 0, 16, 0]
  expect bytes[36..40] == "data".bytes and bytes.le32(40) == u32(bytes.size - 44)
  levels = bytes[44..].chunks(2).map(pair => Int(i16.wrap(Int(pair[0]) + 256 * Int(pair[1]))).abs())
  expect levels.max() == 30_000
}

// What a player gives the left ear and the right, where 1 is full scale.
fn ears(trip: Voyage, beats: [Beat]) -> [List<F64>; 2] {
  bytes = wav(trip, beats)
  var channels = [List<F64>(), List<F64>()]
  for i in 0..(bytes.size - 44) / 2 {
    word = bytes.le16(44 + 2 * i) else panic("it's inside the file")
    channels[i % 2].push(F64(i16.wrap(word)) / 32_768.0)
  }

  channels
}

// A note's level in the quarter of a second from the start of a beat.
fn note_level(samples: [F64], beat: Int, key: Key) -> F64 {
  level_at(samples[6000 * beat..6000 * (beat + 2)], pitch.hertz(key))
}

test "bumps in one beat are a chord, which runs from the bow on the left to the stern on the right" {
  trip = voyage.parse("deck C5~100 | D5~100 | F5~100 | A5~100")
  [left, right] = ears(trip, beats_with([(2, 0, 0), (2, 2, 0)]))
  on_left = trip.sleepers.map(sleeper => note_level(left, 2, sleeper.key))
  on_right = trip.sleepers.map(sleeper => note_level(right, 2, sleeper.key))
  expect on_left[0] > on_left[1] > on_left[2] > on_left[3] > 0.03
  expect 0.03 < on_right[0] < on_right[1] < on_right[2] < on_right[3]
  expect on_left[0] > 2.0 * on_right[0] and on_right[3] > 2.0 * on_left[3]
}

test "when a dozen sleepers bump at once, every note rings" {
  names = ["C5", "C#5", "D5", "D#5", "E5", "F5", "F#5", "G5", "G#5", "A5", "A#5", "B5"]
  trip = voyage.parse("deck {names.map(name => "{name}~100").join("|")}")
  samples = mono(trip, beats_with(List.filled_by(6, pair => (2, Size(2 * pair), 0))))
  for sleeper in trip.sleepers { expect note_level(samples, 2, sleeper.key) > 0.3 }
}

test "both notes of the faintest bump ring at nearly half the hardest's" {
  faint = mono(voyage.parse(trio), beats_with([(2, 1, 0)]))
  hard = mono(voyage.parse(trio), beats_with([(2, 1, 9 * deck.gap)]))
  for key in [Key(65), 69] {
    expect 0.4 < note_level(faint, 2, key) / note_level(hard, 2, key) < 0.5
  }
}

test "neither the engine's start nor the closing fade softens a bump" {
  levels =
    [0, 3, 6].map(at => note_level(mono(voyage.parse(trio), beats_with([(at, 1, 0)])), at, 69))
  for level in levels { expect (level / levels[1] - 1.0).abs() < 0.01 }
}

test "each sleeper rings in their own voice" {
  trip = voyage.parse("deck C5~100 gong | F5~100 bell | A5~100 marimba")
  samples = mono(trip, beats_with([(0, 0, 0), (0, 1, 0)]))
  kept = trip.sleepers.map(
    sleeper => note_level(samples, 6, sleeper.key) / note_level(samples, 0, sleeper.key)
  )

  // A gong rings longest, and a marimba is soon gone.
  expect kept[0] > 0.75 > kept[1] > 0.6 and 0.29 < kept[2] < 0.31
}

test "with no bumps, the engine drones quietly in both ears until the last four seconds" {
  for samples in ears(voyage.parse("engine E2\n{trio}"), beats_with([]) + beats_with([])) {
    levels = samples.chunks(sample_rate).map(second => level_at(second, pitch.hertz(40)))
    expect levels[2..6].all(level => 0.08 < level < 0.1)
    expect levels[0] < levels[1] < 0.08
    expect levels[5] > levels[6] > levels[7] > levels[8] > levels[9]
  }
}

test "a piece that a WAV file can't hold is refused" {
  expect header(178_956).size == 44
  expect header(178_957) fails TooLong {}
}

test "a sleeper's position in the stereo goes by their place, counting the empty ones" {
  sparse = voyage.parse("engine A1\ndeck - | - | C5~100 | F5~100 | -")
  full = voyage.parse("engine A1\ndeck D4~100 | D4~100 | C5~100 | F5~100 | D4~100")
  expect staged_sound(2, sparse, [(2, 0, 0)]) == staged_sound(2, full, [(2, 2, 0)])
}

test "a leaver's last note rings out, and neither leaving nor boarding makes a sound" {
  // They bump in beat 2, and not again for a while.
  text = "deck C5~100 | F5~100 gong\n0:00 log >>\n"
  changes = "0:00.375 leave 2\n{each("", "0:00.375 board 2 A5~100 marimba")}"
  at: Size = each(3, 4, 12)
  expect note_power(sailed_sound(at, text), 77) > 0.05
  expect sailed_sound(at, text + changes) == sailed_sound(at, text)
}

test "a bump rings the note and voice of whoever hangs there now, from their place" {
  changed = """
    deck C5~100 | F5~100 gong | -
    0:00 leave 2
    0:00.25 board 2 A5~140 marimba
    0:00.25 log >>
    0:01 leave 2
    0:01 board 2 B5~100
    """

  always_there = sailed_sound(4, "deck C5~100 | A5~140 marimba | -\n0:00.25 log >>")
  expect note_power(always_there, 81) > 0.05
  expect sailed_sound(4, changed) == always_there
}

test "before a later end, the notes ring on and the engine drones until the last four seconds" {
  // Without an end, this fades from beat 4, and is over at beat 36.
  text = "deck C5~100 | F5~100 gong\n0:00 log >>\n0:00.375 leave 1\n0:00.375 leave 2\n"
  trip = voyage.parse("engine A1\n{text}end 0:10")
  samples = mono(trip, piece.sail(trip))
  expect samples.size == 10 * sample_rate and samples.last() == 0.0
  expect note_level(samples, 40, 77) > 0.1

  // Until its fade, it sounds just like a piece that goes on, and then it falls evenly.
  longer_trip = Voyage { ..trip, end: 14 * deck.beats_per_second }
  longer = mono(longer_trip, piece.sail(longer_trip))
  expect samples[..6 * sample_rate] == longer[..6 * sample_rate]
  for second in 6..10 {
    span = second * sample_rate
    hum = level_at(samples[span..span + sample_rate], 55.0)
    full_hum = level_at(longer[span..span + sample_rate], 55.0)
    expect full_hum > engine_level and (hum / full_hum - (9.5 - F64(second)) / 4.0).abs() < 0.01
  }
}
