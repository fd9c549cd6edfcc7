// How each thing on the river pushes the hammocks. Those pushes make the deck's cues, along with
// the boardings and leavings.
import math { pi, tau }
import ./deck { Cue }
import ./voyage { Cause, Rocking, Voyage }

// How many beats it pushes a hammock for.
table length(cause: Cause) -> Int {
  :roll  => 12
  :wake  => 28
  :barge => 384
  :log   => 1
}

// How many beats it takes to get from one place to the next, or none if it only hits one hammock.
table lag(cause: Cause) -> Int? {
  :roll  => 0
  :wake  => 4
  :barge => 5
  :log   => none
}

// The push for each arrow, where `phase` goes from 0 to 1 as the cause passes a hammock.
fn wave(cause: Cause, phase: F64) -> F64 {
  match cause {
    :roll => 2000.0 * (pi * phase).sin()
    :wake => 1000.0 * (tau * phase).sin()
    :barge => {
      // As in a real wash, the long waves come first, so the long ropes wake before the short ones.
      waves_passed = phase * (6.5 + 5.0 * phase)
      450.0 * (pi * phase).sin() * (tau * waves_passed).sin()
    }
    :log => 20_000.0
  }
}

fn grow_to_hold(edit cues: List<Cue>, beat: Int, place_count: Size) {
  while cues.size <= beat { cues.push(Cue { pushes: List.filled(place_count, 0) }) }
}

fn add_pushes(edit cues: List<Cue>, rocking: Rocking, place_count: Size) {
  claim if every cue in old cues { cue.moves_nobody() } {
    every cue in cues { cue.moves_nobody() }
  }

  beat_count = length(rocking.cause)
  delay = lag(rocking.cause)
  reach = if delay is none { 1 } else { place_count }
  for age in 0..beat_count {
    push = wave(rocking.cause, (F64(age) + 0.5) / F64(beat_count)) * F64(rocking.strength)
    amount = push.round().to_int() else panic("a wave is finite")
    for distance in 0..reach {
      beat = rocking.beat + distance * (delay else 0) + age
      grow_to_hold(edit cues, beat, place_count)
      match rocking.heading {
        :to_stern if delay is none => cues[beat].bow_knock += amount
        :to_bow if delay is none => cues[beat].stern_knock += amount
        :to_stern => cues[beat].pushes[distance] += amount
        :to_bow => cues[beat].pushes[place_count - 1 - distance] -= amount
      }
    }
  }
}

// The cue for each beat, until the river is calm for good and the last `board` or `leave` has come.
pub fn all_cues(trip: Voyage) -> List<Cue> {
  claim if trip.has_fixed_deck() {
    every cue in result { cue.moves_nobody() }
  }

  var cues = List<Cue>()
  for rocking in trip.rockings { add_pushes(edit cues, rocking, trip.place_count) }
  for i, sleeper in trip.sleepers {
    if sleeper.boards_at is some(beat) {
      grow_to_hold(edit cues, beat, trip.place_count)
      cues[beat].arriving.push(trip.berth(i))
    }

    if sleeper.leaves_at is some(beat) {
      grow_to_hold(edit cues, beat, trip.place_count)
      cues[beat].leaving.push(trip.berth(i))
    }
  }

  cues
}
