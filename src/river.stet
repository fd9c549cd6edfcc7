// How each thing on the river pushes the hammocks.
import math { pi, tau }
import ./deck { Beat, Bump }
import ./voyage { Cause, Rocking, Voyage }

// The boat can only heel so hard, however many things rock it at once.
const hardest_push = 2 * deck.gap

// The piece goes on for this long after everyone is still, while the engine fades away.
pub const closing_beats = 4 * deck.beats_per_second

// How many beats it pushes a hammock for.
table length(cause: Cause) -> Int {
  :roll  => 12
  :wake  => 28
  :barge => 384
  :log   => 1
}

// How many beats it takes to get from one hammock to the next, or none if it only hits the first.
table lag(cause: Cause) -> Int? {
  :roll  => 0
  :wake  => 4
  :barge => 5
  :log   => none
}

// The push for each arrow, where `phase` goes from 0 to 1 as the cause passes a hammock.
fn wave(cause: Cause, phase: F64) -> F64 {
  match cause {
    :roll => 2000.0 * (pi * phase).sin()
    :wake => 1000.0 * (tau * phase).sin()
    :barge => {
      // As in a real wash, the long waves come first, so the long ropes wake before the short ones.
      waves_passed = phase * (6.5 + 5.0 * phase)
      450.0 * (pi * phase).sin() * (tau * waves_passed).sin()
    }
    :log => 20_000.0
  }
}

fn add_pushes(edit pushes: List<List<Int>>, rocking: Rocking, sleeper_count: Size) {
  beat_count = length(rocking.cause)
  delay = lag(rocking.cause)
  reach = if delay is none { min(1, sleeper_count) } else { sleeper_count }
  for age in 0..beat_count {
    push = wave(rocking.cause, (F64(age) + 0.5) / F64(beat_count)) * F64(rocking.strength)
    amount = push.round().to_int() else panic("a wave is finite")
    for distance in 0..reach {
      beat = rocking.beat + distance * (delay else 0) + age
      while pushes.size <= beat { pushes.push(List.filled(sleeper_count, 0)) }
      match rocking.heading {
        :to_stern => pushes[beat][distance] += amount
        :to_bow => pushes[beat][sleeper_count - 1 - distance] -= amount
      }
    }
  }
}

// The push on each hammock in each beat, until the river is calm for good.
fn all_pushes(rockings: [Rocking], sleeper_count: Size) -> List<List<Int>> {
  var pushes = List<List<Int>>()
  for rocking in rockings { add_pushes(edit pushes, rocking, sleeper_count) }
  for edit row in pushes {
    for edit push in row { push = push.clamp(-hardest_push, hardest_push) }
  }

  pushes
}

// Whether everyone hangs at rest, with no bump, from before the last four seconds to the end.
pub spec fn ends_asleep(beats: [Beat]) -> Bool {
  closing = beats.size - 4 * deck.beats_per_second
  closing >= 0 and every at in max(closing - 1, 0)..beats.size { deck.is_asleep(beats[at]) }
}

// Every beat of the piece. Both the sound and the score are made from this.
pub fn sail(trip: Voyage) -> List<Beat> {
  claim terminates
  claim every beat in result {
    deck.is_honest(beat) and beat.offsets.size == trip.sleepers.size
  }

  // The piece is all that the deck played, and then four seconds more.
  claim any deck.play(_, _) returned played {
    result.size == played.size + 4 * deck.beats_per_second and result[..played.size] == played
  }

  // Nobody is cut off in mid-swing, and no bump is lost in the closing fade.
  claim ends_asleep(result)

  ropes = trip.sleepers.map(sleeper => sleeper.rope)
  var beats = deck.play(ropes, all_pushes(trip.rockings, ropes.size))
  beats.grow_by(closing_beats, Beat { offsets: List.filled(ropes.size, 0), bumps: [] })
  beats
}

// When a bump happens, and who it's between.
pub fn describe(trip: Voyage, beat: Size, bump: Bump) -> Text {
  left = trip.sleepers[bump.left].label
  right = trip.sleepers[bump.left + 1].label
  "{voyage.format_time(beat)}  {left} | {right}"
}
