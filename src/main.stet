// hammock VOYAGE
import cli
import io
import system
import ./deck { Beat }
import ./river
import ./voyage { Voyage }

// Plays the collisions of hammocks on a river ferry, and lists the bumps.
data Options { voyage: cli.File }

Options is cli.Cli { voyage as "VOYAGE" }

fn print_bumps(trip: Voyage, beats: [Beat]) {
  io.with_stdout(add => {
    for at, beat in beats {
      for bump in beat.bumps {
        left = trip.sleepers[bump.left].label
        right = trip.sleepers[bump.left + 1].label
        add("{voyage.format_time(at)}  {left} | {right}\n")
      }
    }
  })
}

fn report(exit_code: u8, message: Str) -> u8 {
  io.report(exit_code, "hammock: {system.unquoted_line(message)}")
}

fn main() -> u8 {
  options = cli.read<Options>("hammock") catch e { return cli.report(e) }
  text = io.read_text(options.voyage.path()) catch e { return report(2, "{e}") }
  trip = voyage.parse(text) catch e { return report(1, "{e}") }
  print_bumps(trip, river.sail(trip)) catch e { return report(3, "{e}") }
  0
}
