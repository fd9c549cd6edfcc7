// How each thing on the river pushes the hammocks.
import math { pi, tau }
import ./deck { Beat, Bump, Cue }
import ./voyage { Cause, Rocking, Voyage }

// The closing fade takes this long. With no `end` line, it starts once everyone is still.
pub const closing_beats = 4 * deck.beats_per_second

// How many beats it pushes a hammock for.
table length(cause: Cause) -> Int {
  :roll  => 12
  :wake  => 28
  :barge => 384
  :log   => 1
}

// How many beats it takes to get from one place to the next, or none if it only hits one hammock.
table lag(cause: Cause) -> Int? {
  :roll  => 0
  :wake  => 4
  :barge => 5
  :log   => none
}

// The push for each arrow, where `phase` goes from 0 to 1 as the cause passes a hammock.
fn wave(cause: Cause, phase: F64) -> F64 {
  match cause {
    :roll => 2000.0 * (pi * phase).sin()
    :wake => 1000.0 * (tau * phase).sin()
    :barge => {
      // As in a real wash, the long waves come first, so the long ropes wake before the short ones.
      waves_passed = phase * (6.5 + 5.0 * phase)
      450.0 * (pi * phase).sin() * (tau * waves_passed).sin()
    }
    :log => 20_000.0
  }
}

fn grow_to_hold(edit cues: List<Cue>, beat: Int, place_count: Size) {
  while cues.size <= beat { cues.push(Cue { pushes: List.filled(place_count, 0) }) }
}

fn add_pushes(edit cues: List<Cue>, rocking: Rocking, place_count: Size) {
  claim if every cue in old cues { cue.moves_nobody() } {
    every cue in cues { cue.moves_nobody() }
  }

  beat_count = length(rocking.cause)
  delay = lag(rocking.cause)
  reach = if delay is none { 1 } else { place_count }
  for age in 0..beat_count {
    push = wave(rocking.cause, (F64(age) + 0.5) / F64(beat_count)) * F64(rocking.strength)
    amount = push.round().to_int() else panic("a wave is finite")
    for distance in 0..reach {
      beat = rocking.beat + distance * (delay else 0) + age
      grow_to_hold(edit cues, beat, place_count)
      match rocking.heading {
        :to_stern if delay is none => cues[beat].bow_knock += amount
        :to_bow if delay is none => cues[beat].stern_knock += amount
        :to_stern => cues[beat].pushes[distance] += amount
        :to_bow => cues[beat].pushes[place_count - 1 - distance] -= amount
      }
    }
  }
}

// The cue for each beat, until the river is calm for good and the last `board` or `leave` has come.
fn all_cues(trip: Voyage) -> List<Cue> {
  claim if trip.has_fixed_deck() {
    every cue in result { cue.moves_nobody() }
  }

  var cues = List<Cue>()
  for rocking in trip.rockings { add_pushes(edit cues, rocking, trip.place_count) }
  for i, sleeper in trip.sleepers {
    if sleeper.boards_at is some(beat) {
      grow_to_hold(edit cues, beat, trip.place_count)
      cues[beat].arriving.push(trip.berth(i))
    }

    if sleeper.leaves_at is some(beat) {
      grow_to_hold(edit cues, beat, trip.place_count)
      cues[beat].leaving.push(trip.berth(i))
    }
  }

  cues
}

// Whether everyone hangs at rest, with no bump, from before the last four seconds to the end.
pub spec fn ends_asleep(beats: [Beat]) -> Bool {
  closing = beats.size - 4 * deck.beats_per_second
  closing >= 0 and every at in max(closing - 1, 0)..beats.size { deck.is_asleep(beats[at]) }
}

// The fewest beats that let the deck settle, and keep the closing fade off the last bump.
fn shortest_piece(played: [Beat]) -> Size {
  last_bump = played.find_last_where(beat => not beat.bumps.is_empty()) else return played.size
  max(played.size, last_bump + 1 + closing_beats)
}

// Every beat of the piece. Both the sound and the score are made from this.
pub fn sail(trip: Voyage) -> List<Beat> {
  claim terminates
  claim every beat in result { deck.is_honest(beat) }
  claim if trip.has_fixed_deck() {
    every beat in result { beat.offsets.size == trip.sleepers.size }
  }

  // The piece is all that the deck played, and then rest. That's four seconds of it, or else as
  // much as reaches the `end`. It only runs past that while the deck plays, or to spare a bump the
  // fade.
  spec fade_beats = 4 * deck.beats_per_second
  claim any deck.play(_, _) returned played {
    result.size >= played.size
      and result[..played.size] == played
      and every at in played.size..result.size {
        deck.is_asleep(result[at]) and result[at].moves.is_empty()
      }
      and if trip.end is some(end) {
        result.size == max(end, played.size)
          or (result.size > max(end, fade_beats)
            and not result[result.size - fade_beats - 1].bumps.is_empty())
      } else {
        result.size == played.size + fade_beats
      }
  }

  // Nobody is cut off in mid-swing, and no bump is lost in the closing fade.
  claim if result.last() is some(last) { deck.is_asleep(last) }
  claim every at in max(result.size - fade_beats, 0)..result.size { result[at].bumps.is_empty() }
  claim if trip.end is none { ends_asleep(result) }

  aboard = trip.first_berths()
  var beats = deck.play(aboard, all_cues(trip))
  berths = beats.last()?.berths else Frozen.of(aboard)
  asleep = Beat { berths, offsets: List.filled(berths.value.size, 0), bumps: [] }
  beat_count =
    trip.end.map(end => max(end, shortest_piece(beats))) else (beats.size + closing_beats)
  beats.grow_to(beat_count, asleep)
  beats
}

// When a bump happens, and who it's between.
pub fn describe(trip: Voyage, at: Size, beat: Beat, bump: Bump) -> Text {
  left = trip.sleepers[beat.berths.value[bump.left].sleeper].label
  right = trip.sleepers[beat.berths.value[bump.left + 1].sleeper].label
  "{voyage.format_time(at)}  {left} | {right}"
}
