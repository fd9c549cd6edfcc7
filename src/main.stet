// hammock VOYAGE [--wav FILE] [--svg FILE]
import cli
import io
import system
import ./deck { Beat }
import ./listing
import ./mosaic
import ./piece
import ./sound
import ./voyage { Voyage }

// Plays the collisions of hammocks on a river ferry. With no file to write, it lists the bumps.
data Options {
  voyage: cli.File,
  wav: cli.File?,  // save the sound here
  svg: cli.File?,  // save the score here
}

Options is cli.Cli { voyage as "VOYAGE", wav as "--wav FILE", svg as "--svg FILE" }

table Output | noun: Str | signature: Str {
  sound      | "a sound" | "RIFF"
  score      | "a score" | "<svg"
}

// Each case but the last has the name of the file that it protects.
type Clash =
  | over_voyage(Text)
  | over_other_file(Text, Output)
  | over_unreadable_file(io.Error)
  | one_file_for_both

Clash is Shown {
  fn text(self) -> Text {
    match self {
      :over_voyage(name) => "\"{name}\": that would write over the voyage"
      :over_other_file(name, output) => "\"{name}\": it isn't {output.noun}, so it's not replaced"
      :over_unreadable_file(error) => "{error}, so it's not replaced"
      :one_file_for_both => "the sound and the score need a file each"
    }
  }
}

// Fails unless saving here would lose nothing but an older output of the same kind. No voyage
// begins with either signature.
fn check_output(file: cli.File, output: Output, voyage_file: cli.File) {
  claim if succeeds {
    io.is_same_file(file.path(), voyage_file.path()) returned false
  }

  if is_same(file, voyage_file) { fail Clash.over_voyage(file.text()) }

  // Reading a pipe or a device could wait forever, or take what's meant for another program.
  stat = io.stat(file.path()) else return
  if stat.kind is not :file or stat.size == 0 { return }

  start = io.open(file.path()).read_exact(0, output.signature.size) catch e {
    fail Clash.over_unreadable_file(e)
  }

  if not (start else []).starts_with(output.signature) {
    fail Clash.over_other_file(file.text(), output)
  }
}

fn is_same(first: cli.File?, second: cli.File?) -> Bool {
  first is some(a) and second is some(b) and io.is_same_file(a.path(), b.path())
}

// Whether two outputs are one file, or would make one.
fn is_one_output(first: cli.File, second: cli.File) -> Bool {
  if io.exists(first.path()) or io.exists(second.path()) { return is_same(first, second) }
  io.is_within(first.path(), second.path()) and io.is_within(second.path(), first.path())
}

// Both are checked before either is saved.
fn check_outputs(options: Options) {
  if options.wav is some(file) { check_output(file, :sound, options.voyage) }
  if options.svg is some(file) { check_output(file, :score, options.voyage) }
  if options.wav is some(wav) and options.svg is some(svg) and is_one_output(wav, svg) {
    fail Clash.one_file_for_both
  }
}

fn save_sound(file: cli.File, trip: Voyage, beats: [Beat]) {
  io.save_or_print(file.path(), add => sound.write_wav(trip, beats, add))
}

fn save_score(file: cli.File, trip: Voyage, beats: [Beat]) {
  proved require every beat in beats { deck.is_honest(beat) }

  io.save_or_print(file.path(), add => mosaic.write_svg(trip, beats, add))
}

fn save_outputs(options: Options, trip: Voyage, beats: [Beat]) {
  proved require every beat in beats { deck.is_honest(beat) }

  if options.wav is some(file) { save_sound(file, trip, beats) }

  if options.svg is some(file) {
    // A link to a new file only turns out to be that file once it exists.
    if is_same(options.wav, file) { fail Clash.one_file_for_both }
    save_score(file, trip, beats)
  }
}

fn print_list(trip: Voyage, beats: [Beat]) {
  io.with_stdout(add => listing.write_list(trip, beats, add))
}

fn warn_if_late(trip: Voyage, beats: [Beat]) {
  if trip.end is some(end) and beats.size > end {
    time = voyage.format_time(beats.size)
    io.print_error("hammock: the deck needs longer to settle, so the piece ends at {time}")
  }
}

fn perform(options: Options, trip: Voyage) {
  // No file is saved until it's known not to be the voyage, under any name.
  claim before save_sound(out, _, _) {
    io.is_same_file(out.path(), options.voyage.path()) returned false
  }

  claim before save_score(out, _, _) {
    io.is_same_file(out.path(), options.voyage.path()) returned false
  }

  // Nor is it saved until what it holds has passed the check for its own kind of output.
  claim before save_sound(out, _, _) { check_output(out, :sound, _) returned _ }
  claim before save_score(out, _, _) { check_output(out, :score, _) returned _ }

  // The sound, the score and the list are each made from the whole piece.
  claim before sound.write_wav(_, beats, _) { piece.sail(trip) returned beats }
  claim before mosaic.write_svg(_, beats, _) { piece.sail(trip) returned beats }
  claim before listing.write_list(_, beats, _) { piece.sail(trip) returned beats }

  check_outputs(options)
  beats = piece.sail(trip)
  if options.wav is none and options.svg is none {
    print_list(trip, beats)
  } else {
    save_outputs(options, trip, beats)
  }

  warn_if_late(trip, beats)
}

fn report(exit_code: u8, message: Str) -> u8 {
  io.report(exit_code, "hammock: {system.unquoted_line(message)}")
}

fn main() -> u8 {
  // Every change to a file is one of the saves that `perform` checks.
  claim never uses files except [files.read, save_sound, save_score]
  claim never uses files except [files.read, perform]
  claim before perform(given, _) { io.read_text(given.voyage.path(), _) returned _ }

  options = cli.read<Options>("hammock") catch e { return cli.report(e) }
  text = io.read_text(options.voyage.path()) catch e { return report(2, "{e}") }
  trip = voyage.parse(text) catch e { return report(1, "{e}") }
  perform(options, trip) catch e {
    return report(if e is Clash(_) { 2 } else { 3 }, "{e}")
  }

  0
}
