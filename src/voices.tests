import ./listening { level_at }
import ./motor { Engine }
import ./pitch
import ./strike { Din }

const on_the_left = Stereo { left: 1.0, right: 0.0 }

fn Chime.strike_alone(edit self, loudness: F64) {
  var din = Din([self], Engine { hertz: 55.0 }, 0.0)  // The engine hasn't started.
  din.strike_overtones(edit self, loudness)
  din.strike_note(edit self, loudness)
}

fn next_samples(edit chime: Chime, count: Size) -> List<F64> {
  var samples = List.filled(count, 0.0)
  chime.ring(edit samples)
  samples
}

test "each voice is loudest at its own pitch" {
  key: Key = each(45, 69, 96)
  var chime = Chime(each(Voice.all), key, on_the_left)
  chime.strike_alone(1.0)
  samples = next_samples(edit chime, 12_000)
  own = level_at(samples, pitch.hertz(key))
  expect own > 0.4
  for other in key - 12..=key + 12 {
    if other != key { expect level_at(samples, pitch.hertz(other)) < own }
  }
}

test "an overtone that's too high for the file doesn't fold back as a wrong note" {
  var chime = Chime(:marimba, 108, on_the_left)
  chime.strike_alone(1.0)
  folded = F64(sample_rate) - 9.9 * pitch.hertz(108)
  expect level_at(next_samples(edit chime, 2400), folded) < 0.01
}

test "a chime is silent until it's struck, and again in the end" {
  var chime = Chime(each(Voice.all), each(21, 108), on_the_left)
  expect chime.is_silent()
  chime.strike_alone(1.0)
  expect not chime.is_silent()
  for _ in 0..130 { _ = next_samples(edit chime, sample_rate) }
  expect chime.is_silent()
}

test "striking a ringing chime never makes it quieter" (delay: u8) {
  var once = Chime(:bell, 69, on_the_left)
  once.strike_alone(1.0)
  _ = next_samples(edit once, 6000 + Int(delay))
  var twice = copy once
  twice.strike_alone(0.4)
  expect level_at(next_samples(edit twice, 2400), 440.0)
    > level_at(next_samples(edit once, 2400), 440.0)
}

test "a note that's struck out of step with its own wave rises without a click" {
  var low = Chime(:gong, 40, on_the_left), high = Chime(:bell, 41, on_the_left)
  low.strike_alone(1.0)
  high.strike_alone(0.45)
  var steered = 0
  for _ in 0..100 {
    _ = next_samples(edit low, 600)
    _ = next_samples(edit high, 600)
    var struck = copy high, left_alone = copy high
    var din = Din([low, high], Engine { hertz: 55.0 }, 0.0)
    din.strike_note(edit struck, 1.0)
    if not struck.attack.is_silent() { steered += 1 }
    expect (next_samples(edit struck, 1)[0] - next_samples(edit left_alone, 1)[0]).abs() < 0.03
  }

  expect steered > 0
}
