// The notation: a passenger list, and the times when the river rocks the boat.
import ./deck { Berth, Rope, beats_per_second, longest_rope, shortest_rope }
import ./pitch { Key }

pub type Voice = bell | gong | marimba

// `label` is the name, if there is one, and the pitch as it was written. The bow is place 0.
pub data Sleeper {
  label: Text,
  key: Key,
  rope: Rope,
  voice: Voice,
  place: Size,
  boards_at: Size? = none,  // The beat as it's written, or none for a sleeper in the deck line.
  leaves_at: Size? = none,
}

pub type Cause = roll | wake | barge | log
pub type Heading = to_stern | to_bow
pub type Strength = Int where 1 <= it <= 5

// A WAV file has room for six hours and twelve minutes, and the deck needs some of that to settle.
const last_minute = 359

pub data Rocking { beat: Size, cause: Cause, heading: Heading, strength: Strength }

// The sleepers are those of the deck line, and then the newcomers in the order that they come.
pub data Voyage {
  title: Text,
  engine: Key,
  place_count: Size,
  sleepers: List<Sleeper>,
  rockings: List<Rocking>,
  end: Size? = none,  // The beat of the `end` line, as it's written.
}

pub fn Voyage.berth(self, sleeper: Size) -> Berth {
  Berth { sleeper, place: @sleepers[sleeper].place, rope: @sleepers[sleeper].rope }
}

// Whether every place has the same sleeper from start to end.
pub fn Voyage.has_fixed_deck(self) -> Bool {
  @sleepers.size == @place_count
    and @sleepers.all(sleeper => sleeper.boards_at is none and sleeper.leaves_at is none)
}

// Those who hang in the deck line.
pub fn Voyage.first_berths(self) -> List<Berth> {
  List.filled_by(@sleepers.count(sleeper => sleeper.boards_at is none), i => @berth(i))
}

pub data Mistake { line_number: Int?, message: Text }

Mistake is Shown {
  fn text(self) -> Text {
    if @line_number is some(number) { "line {number}: {@message}" } else { @message }
  }
}

fn mistake(message: Str) -> Mistake { Mistake { line_number: none, message } }

// A sleeper as they're written, before they have a place.
data Passenger { label: Text, key: Key, rope: Rope, voice: Voice }

fn Passenger.hung_at(self, place: Size, boards_at: Size? = none) -> Sleeper {
  Sleeper { label: @label, key: @key, rope: @rope, voice: @voice, place, boards_at }
}

type Request = board(Passenger) | leave

// A `board` or a `leave` line. Its place counts from 1, and hasn't been checked.
data Booking { line_number: Int, beat: Size, place_number: Int, request: Request }

// The lines that have been read so far.
type Draft {
  title: Text? = none,
  engine: Key? = none,
  end: Size? = none,
  place_count: Size? = none,
  sleepers: List<Sleeper> = [],
  rockings: List<Rocking> = [],
  bookings: List<Booking> = [],
}

pub fn parse(text: Str) -> Voyage {
  var draft = Draft {}
  for index, line in text.trim_prefix("\u{feff}").lines() {
    draft.read(content_of(line.trim()), index + 1) catch e {
      fail Mistake { line_number: index + 1, message: e.message }
    }
  }

  place_count =
    draft.place_count else fail mistake("there's no deck line, such as: deck D3~180 | A3~120")
  engine = draft.engine else usual_engine(draft.sleepers)
  title = draft.title else "Hammock Music"
  sleepers = passenger_list(draft.sleepers, draft.bookings, place_count)
  Voyage { title, engine, place_count, sleepers, rockings: draft.rockings, end: draft.end }
}

// Adds the newcomers to the deck line's sleepers, and finds whom each `leave` is for.
fn passenger_list(
  take sleepers: List<Sleeper>,
  bookings: [Booking],
  place_count: Size,
) -> List<Sleeper> {
  var holders = List<Size?>.filled(place_count, none)
  for i, sleeper in sleepers { holders[sleeper.place] = i }

  // Within a beat, leavings come first, and then the order of the lines.
  for booking in bookings.sorted_by(booking => (booking.beat, booking.request is :board(_))) {
    number = booking.place_number
    if not (1 <= number <= place_count) {
      fail booking.refuse("there's no place {number}, since they go from 1 to {place_count}")
    }

    place = number - 1
    match booking.request {
      :board(newcomer) => {
        if holders[place] is some(i) {
          fail booking.refuse("place {number} is taken by {sleepers[i].label} at that time")
        }

        holders[place] = sleepers.size
        sleepers.push(newcomer.hung_at(place, boards_at: booking.beat))
      }
      :leave => {
        i = holders[place].take() else fail booking.refuse("place {number} is empty at that time")
        sleepers[i].leaves_at = booking.beat
      }
    }
  }

  sleepers
}

fn Booking.refuse(self, message: Str) -> Mistake { Mistake { line_number: @line_number, message } }

// The lowest sleeper's note, in the octave that starts at A1.
fn usual_engine(sleepers: [Sleeper]) -> Key {
  lowest = sleepers.map(sleeper => sleeper.key).min() else panic("a deck has a sleeper")
  33 + (lowest - 33).floor_mod(12)
}

// An editor may show any of these as the end of a line.
const other_line_breaks: List<Text> = ["\r", "\u{b}", "\u{c}", "\u{85}", "\u{2028}", "\u{2029}"]

// A line without its comment, and with spaces for its tabs. Fails if it has a forbidden character.
fn content_of(whole_line: Str) -> Text {
  if other_line_breaks.any(line_break => whole_line.contains(line_break)) {
    fail mistake("there's an unusual line break here, so save the voyage with LF or CR LF")
  }

  line = whole_line.cut_text("//").0.replace("\t", " ").trim()

  // An SVG file can't hold these.
  if line.has_controls() or line.contains("\u{fffe}") or line.contains("\u{ffff}") {
    fail mistake("there's a character here that can't be printed")
  }

  line
}

fn Draft.read(edit self, line: Str, line_number: Int) {
  if line.is_empty() { return }

  (word, after) = line.cut(' ')
  rest = (after else "").trim()
  match word {
    "title" => {
      if @title is not none { fail mistake("there's already a title") }
      @title = rest
    }
    "engine" => {
      if @engine is not none { fail mistake("there's already an engine") }
      @engine = parse_key(rest)
    }
    "end" => {
      if @end is not none { fail mistake("there's already an end") }
      @end = parse_beat(rest)
    }
    "deck" => @read_deck(rest)
    _ if word.bytes[0].is_digit() => @read_timed(word, rest, line_number)
    else => {
      fail mistake("expected title, engine, end, deck or a time such as 0:30, but found '{word}'")
    }
  }
}

// Reads "Ana C4~100 | - | Caio G4~140".
fn Draft.read_deck(edit self, row: Str) {
  if @place_count is not none {
    fail mistake("there's already a deck, and it takes one line")
  }

  entries = row.split('|').map(entry => entry.trim())
  @place_count = entries.size
  for place, entry in entries {
    if entry == "-" { continue }
    passenger = parse_passenger(entry) catch NameBeginsWithDash(_) {
      fail mistake("a name can't begin with -, so put a | after the empty place in '{entry}'")
    }

    @sleepers.push(passenger.hung_at(place))
  }

  if @sleepers.is_empty() { fail mistake("the deck needs at least one sleeper") }
}

// Reads a line that begins with a time.
fn Draft.read_timed(edit self, time: Str, words: Str, line_number: Int) {
  if @place_count is none { fail mistake("hang the deck before the river rocks it") }
  if words.cut(' ').0 is "board" | "leave" {
    @bookings.push(parse_booking(time, words, line_number))
  } else {
    @rockings.push(parse_rocking(time, words))
  }
}

fn parse_key(name: Str) -> Key {
  pitch.parse(name)
    else fail mistake("'{name}' isn't a pitch from A0 to C8, such as D3, F#4 or Bb2")
}

// The advice for this depends on the kind of line, so each caller words it.
data NameBeginsWithDash {}

// Reads "Dona Iara D3~180 gong". The name and the voice may be left out.
fn parse_passenger(entry: Str) -> Passenger {
  (before, some(after)) = entry.cut('~')
    else fail mistake("expected a sleeper such as 'Iara D3~180', but found '{entry}'")

  if entry.starts_with("-") { fail NameBeginsWithDash {} }
  if after.has('~') { fail mistake("put a | between the sleepers in '{entry}'") }
  key = parse_key(before.words().last() else "")
  (length, voice_name) = after.trim().cut(' ')
  rope = parse_rope(length)
    else fail mistake("'{length}' isn't a rope of {shortest_rope} to {longest_rope} centimeters")

  name = (voice_name else "bell").trim()
  voice = Voice.from_name(name) else fail mistake("'{name}' isn't bell, gong or marimba")
  Passenger { label: before.trim(), key, rope, voice }
}

fn parse_rope(length: Str) -> Rope? { Rope.of(try length.parse_digits(10)) }

fn parse_beat(time: Str) -> Size {
  parse_time(time)
    else fail mistake("'{time}' isn't a time under six hours, such as 0:30, 1:05.5 or 90:00")
}

// Reads "board 2 Bia E4~120 gong" or "leave 3".
fn parse_booking(time: Str, words: Str, line_number: Int) -> Booking {
  beat = parse_beat(time)
  (verb, after) = words.cut(' ')
  (digits, entry) = (after else "").trim().cut(' ')
  place_number = parse_place_number(digits)
    else fail mistake("expected the number of a place after {verb}, but found '{digits}'")

  if verb == "leave" {
    if entry is not none {
      fail mistake("leave takes only a place, such as: 1:30 leave 3")
    }

    return Booking { line_number, beat, place_number, request: :leave }
  }

  if words.has('|') { fail mistake("board takes one sleeper, so give each a line") }

  Booking {
    line_number,
    beat,
    place_number,
    request: :board(parse_newcomer((entry else "").trim())),
  }
}

fn parse_newcomer(entry: Str) -> Passenger {
  parse_passenger(entry) catch NameBeginsWithDash(_) {
    fail mistake("a name can't begin with -, as it does in '{entry}'")
  }
}

fn parse_place_number(digits: Str) -> Int? { Int.of(try digits.parse_digits(10)) }

// Reads "barge >>>".
fn parse_rocking(time: Str, words: Str) -> Rocking {
  [name, arrows] = words.words().list()
    else fail mistake("expected a time, a cause and arrows, such as: 0:30 barge >>>")

  beat = parse_beat(time)
  cause = Cause.from_name(name) else fail mistake("'{name}' isn't roll, wake, barge or log")
  heading: Heading = if arrows.starts_with(">") { :to_stern } else { :to_bow }
  if Strength.of(arrows.size) is some(strength) and arrows == arrows_for(heading, strength) {
    return Rocking { beat, cause, heading, strength }
  }

  fail mistake("'{arrows}' isn't one to five arrows that point the same way, such as >> or <<<")
}

pub fn arrows_for(heading: Heading, strength: Strength) -> Text {
  match heading {
    :to_stern => ">".repeat(strength)
    :to_bow => "<".repeat(strength)
  }
}

// Reads minutes and seconds, with up to three decimal places, as the nearest beat.
fn parse_time(time: Str) -> Size? {
  (minutes_text, some(rest)) = time.cut(':') else return none
  (seconds_text, fraction) = rest.cut('.')
  places = fraction else "0"
  if seconds_text.size != 2 or not (1 <= places.size <= 3) { return none }

  minutes = try minutes_text.parse_digits(10)
  seconds = try seconds_text.parse_digits(10)
  thousandths = try places.pad_end(3, '0').parse_digits(10)
  if minutes > last_minute or seconds > 59 { return none }
  milliseconds = 60_000 * Int(minutes) + 1000 * Int(seconds) + Int(thousandths)
  (milliseconds * beats_per_second + 500) / 1000
}

// The time when a beat starts, as it's written in a voyage.
pub fn format_time(beat: Size) -> Text {
  seconds = beat / beats_per_second
  thousandths = beat % beats_per_second * 1000 / beats_per_second
  "{seconds / 60}:{(seconds % 60).zero_pad(2)}.{thousandths.zero_pad(3)}"
}
