// Pitches, from their names to their frequencies.

// A key of the piano, from A0 to C8, by its MIDI number.
pub type Key = Int where 21 <= it <= 108

// Reads a name such as D3, F#4 or Bb2. Middle C is C4.
pub fn parse(name: Str) -> Key? {
  (letter, accidental, octave) = match name.bytes {
    [letter, octave] => (letter, 0, octave)
    [letter, '#', octave] => (letter, 1, octave)
    [letter, 'b', octave] => (letter, -1, octave)
    else => return none
  }

  if not letter.is_letter() { return none }
  semitone = try "C D EF G A B".bytes.find(letter)
  Key.of(12 * (Int(try octave.to_digit(10)) + 1) + semitone + accidental)
}

pub fn hertz(key: Key) -> F64 { 440.0 * F64(2).pow(F64(key - 69) / 12.0) }

expect ["A0", "Cb4", "C4", "F#4", "Gb4", "B4", "C8"].filter_map(name => parse(name))
  == [21, 59, 60, 66, 66, 71, 108]

test "anything else isn't a pitch" {
  expect parse(each("", "C", "H4", "c4", " 4", "C##4", "C#", "C44", "Ab0", "C#8", "é4")) is none
}

expect hertz(69) == 440.0 and hertz(45) == 110.0
expect hertz(60).to_fixed(2) == "261.63"
