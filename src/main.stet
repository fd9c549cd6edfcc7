// hammock VOYAGE [--wav FILE]
import cli
import io
import system
import ./deck { Beat }
import ./river
import ./sound
import ./voyage { Voyage }

// Plays the collisions of hammocks on a river ferry. With no file to write, it lists the bumps.
data Options {
  voyage: cli.File,
  wav: cli.File?,  // save the sound here
}

Options is cli.Cli { voyage as "VOYAGE", wav as "--wav FILE" }

fn print_bumps(trip: Voyage, beats: [Beat]) {
  io.with_stdout(add => {
    for at, beat in beats {
      for bump in beat.bumps {
        left = trip.sleepers[bump.left].label
        right = trip.sleepers[bump.left + 1].label
        add("{voyage.format_time(at)}  {left} | {right}\n")
      }
    }
  })
}

fn write_outputs(options: Options, trip: Voyage) {
  beats = river.sail(trip)
  if options.wav is some(file) {
    io.save_or_print(file.path(), add => sound.write_wav(trip, beats, add))
  } else {
    print_bumps(trip, beats)
  }
}

fn would_overwrite_voyage(options: Options) -> Bool {
  options.wav is some(file) and io.is_same_file(file.path(), options.voyage.path())
}

fn report(exit_code: u8, message: Str) -> u8 {
  io.report(exit_code, "hammock: {system.unquoted_line(message)}")
}

fn main() -> u8 {
  options = cli.read<Options>("hammock") catch e { return cli.report(e) }
  text = io.read_text(options.voyage.path()) catch e { return report(2, "{e}") }
  trip = voyage.parse(text) catch e { return report(1, "{e}") }
  is_clash = would_overwrite_voyage(options) catch e { return report(3, "{e}") }
  if is_clash { return report(2, "that would write over the voyage") }

  write_outputs(options, trip) catch e { return report(3, "{e}") }
  0
}
