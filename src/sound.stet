// Mixes the bumps and the engine into a WAV file.
import math { pi }
import ./deck { Beat, Berth }
import ./motor { Engine }
import ./piece
import ./pitch
import ./sines { Stereo }
import ./strike { Din }
import ./voices { Chime, sample_rate }
import ./voyage { Voyage }

const samples_per_beat = sample_rate / deck.beats_per_second
const bytes_per_sample = 4  // Two channels of 16 bits.

// The faintest touch still rings at nearly half the hardest, so that it is heard over the engine.
fn loudness(force: Int) -> F64 { 1.0 - 0.55 * (-F64(force) / (0.3 * F64(deck.gap))).exp() }

// The bow is on the listener's left.
fn pan(place: Int, place_count: Int) -> Stereo {
  angle = pi / 2.0 * (0.12 + 0.76 * (F64(place) + 0.5) / F64(place_count))
  Stereo { left: angle.cos(), right: angle.sin() }
}

fn chime_for(trip: Voyage, berth: Berth) -> Chime {
  sleeper = trip.sleepers[berth.sleeper]
  Chime(sleeper.voice, sleeper.key, pan(sleeper.place, trip.place_count))
}

// Each sleeper has their own chime from when they board. A leaver's rings out, and is then dropped,
// so that a beat's work doesn't grow with everybody who has ever been aboard.
fn change_chimes(edit chimes: Map<Size, Chime>, trip: Voyage, at: Size, beat: Beat) {
  chimes.retain((sleeper, chime) => {
    has_left = trip.sleepers[sleeper].leaves_at is some(leaving) and leaving <= at
    not (has_left and chime.is_silent())
  })

  for move in beat.moves {
    if move.outcome is :boards { chimes[move.berth.sleeper] = chime_for(trip, move.berth) }
  }
}

fn strike_all(edit chimes: Map<Size, Chime>, beat: Beat, engine: Engine, time: F64) {
  claim Din.strike_overtones.calls.size == 2 * beat.bumps.size
  claim Din.strike_note.calls.size == 2 * beat.bumps.size

  if beat.bumps.is_empty() { return }

  berths = beat.berths.value
  var din = Din(chimes.values(), engine, time)
  for bump in beat.bumps {
    din.strike_overtones(edit chimes[berths[bump.left].sleeper], loudness(bump.force))
    din.strike_overtones(edit chimes[berths[bump.left + 1].sleeper], loudness(bump.force))
  }

  // The notes come last, since an overtone that lands on one of them could weaken it.
  for bump in beat.bumps {
    din.strike_note(edit chimes[berths[bump.left].sleeper], loudness(bump.force))
    din.strike_note(edit chimes[berths[bump.left + 1].sleeper], loudness(bump.force))
  }
}

// Passes each beat's samples to `hear`, in order. A bump starts on the first sample of its beat.
fn mix<E>(trip: Voyage, beats: [Beat], hear: fn([Stereo]) fails E) {
  // However long the piece or thick the chord, there are two strikes for each bump.
  claim if succeeds {
    Din.strike_overtones.calls.size == 2 * beats.sum(beat => beat.bumps.size)
      and Din.strike_note.calls.size == 2 * beats.sum(beat => beat.bumps.size)
  }

  engine = Engine { hertz: pitch.hertz(trip.engine) }
  closing_samples = piece.closing_beats * samples_per_beat
  var chimes = Map.of(trip.first_berths(), berth => (berth.sleeper, chime_for(trip, berth)))
  var solo = List.filled(samples_per_beat, 0.0)
  var block = List.filled(samples_per_beat, Stereo { left: 0.0, right: 0.0 })
  for at, beat in beats {
    change_chimes(edit chimes, trip, at, beat)
    strike_all(edit chimes, beat, engine, F64(at) / F64(deck.beats_per_second))
    for i, edit sample in block {
      hum = engine.drone(F64(at * samples_per_beat + i) / F64(sample_rate))
      sample = Stereo { left: hum, right: hum }
    }

    for _, edit chime in chimes {
      if chime.is_silent() { continue }
      chime.ring(edit solo)
      share = chime.share
      for i, edit sample in block {
        sample.left += share.left * solo[i]
        sample.right += share.right * solo[i]
      }
    }

    for i, edit sample in block {
      samples_left = (beats.size - at) * samples_per_beat - i - 1
      fade = min(F64(samples_left) / F64(closing_samples), 1.0)
      sample = Stereo { left: fade * sample.left, right: fade * sample.right }
    }

    hear(block)
  }
}

// One gain for the whole piece, which puts its peak just under full scale. A piece with little but
// the engine in it stays quiet.
fn gain(trip: Voyage, beats: [Beat]) -> F64 {
  var peak = 1.5
  mix(trip, beats, block => {
    for sample in block { peak = max(peak, max(sample.left.abs(), sample.right.abs())) }
  })

  30_000.0 / peak
}

pub data TooLong {}

TooLong is Shown {
  fn text(self) -> LogLine {
    "the piece lasts too long for a WAV file, which holds about six hours"
  }
}

fn header(beat_count: Size) -> List<u8> {
  data_size = beat_count * samples_per_beat * bytes_per_sample
  riff_size = u32.of(36 + data_size) else fail TooLong {}

  var bytes = copy "RIFF".bytes
  bytes.put_le32(riff_size)
  bytes.extend("WAVEfmt ")
  bytes.put_le32(16)  // The size of the format's fields.
  bytes.put_le16(1)   // PCM.
  bytes.put_le16(2)   // Channels.
  bytes.put_le32(sample_rate)
  bytes.put_le32(sample_rate * bytes_per_sample)
  bytes.put_le16(bytes_per_sample)
  bytes.put_le16(16)  // Bits in each channel's sample.
  bytes.extend("data")
  bytes.put_le32(u32(data_size))
  bytes
}

fn to_pcm(level: F64) -> u16 {
  u16.wrap(level.round().to_int(-32_768, 32_767) else panic("the gain leaves room for the peak"))
}

// The piece is mixed twice, once for its peak, so that hours of sound needn't be held in memory.
pub fn write_wav<E>(trip: Voyage, beats: [Beat], add: fn([u8]) fails E) {
  add(header(beats.size))
  scale = gain(trip, beats)
  var bytes = List<u8>()
  mix(trip, beats, block => {
    bytes.clear()
    for sample in block {
      bytes.put_le16(to_pcm(scale * sample.left))
      bytes.put_le16(to_pcm(scale * sample.right))
    }

    add(bytes)
  })
}
