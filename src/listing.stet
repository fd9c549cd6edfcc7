// The list of what happens in a piece, a line for each thing.
import ./deck { Beat, Bump, Move }
import ./voyage { Voyage, format_time }

fn describe_move(trip: Voyage, at: Size, move: Move) -> Text {
  "{format_time(at)}  {trip.sleepers[move.berth.sleeper].label} {move.outcome.words}"
}

// When a bump happens, and who it's between. Its gold tile says the same.
pub fn describe_bump(trip: Voyage, at: Size, beat: Beat, bump: Bump) -> Text {
  left = trip.sleepers[beat.berths.value[bump.left].sleeper].label
  right = trip.sleepers[beat.berths.value[bump.left + 1].sleeper].label
  "{format_time(at)}  {left} | {right}"
}

pub fn write_list<E>(trip: Voyage, beats: [Beat], add: fn([u8]) fails E) {
  for at, beat in beats {
    for move in beat.moves { add("{describe_move(trip, at, move)}\n") }
    for bump in beat.bumps { add("{describe_bump(trip, at, beat, bump)}\n") }
  }

  if trip.end is not none { add("{format_time(beats.size)}  the end\n") }
}
