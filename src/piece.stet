// The whole piece: the beats that the deck plays, and how long it rests after them.
import ./deck { Beat }
import ./river
import ./voyage { Voyage }

// The closing fade takes this long. With no `end` line, it starts once everyone is still.
pub const closing_beats = 4 * deck.beats_per_second

// Whether everyone hangs at rest, with no bump, from before the last four seconds to the end.
pub spec fn ends_asleep(beats: [Beat]) -> Bool {
  closing = beats.size - 4 * deck.beats_per_second
  closing >= 0 and every at in max(closing - 1, 0)..beats.size { deck.is_asleep(beats[at]) }
}

// The fewest beats that let the deck settle, and keep the closing fade off the last bump.
fn shortest_piece(played: [Beat]) -> Size {
  last_bump = played.find_last_where(beat => not beat.bumps.is_empty()) else return played.size
  max(played.size, last_bump + 1 + closing_beats)
}

// Every beat of the piece. Both the sound and the score are made from this.
pub fn sail(trip: Voyage) -> List<Beat> {
  claim terminates
  claim every beat in result { deck.is_honest(beat) }
  claim if trip.has_fixed_deck() {
    every beat in result { beat.offsets.size == trip.sleepers.size }
  }

  // The piece is all that the deck played, and then rest. That's four seconds of it, or else as
  // much as reaches the `end`. It only runs past that while the deck plays, or to spare a bump the
  // fade.
  spec fade_beats = 4 * deck.beats_per_second
  claim any deck.play(_, _) returned played {
    result.size >= played.size
      and result[..played.size] == played
      and every at in played.size..result.size {
        deck.is_asleep(result[at]) and result[at].moves.is_empty()
      }
      and if trip.end is some(end) {
        result.size == max(end, played.size)
          or (result.size > max(end, fade_beats)
            and not result[result.size - fade_beats - 1].bumps.is_empty())
      } else {
        result.size == played.size + fade_beats
      }
  }

  // Nobody is cut off in mid-swing, and no bump is lost in the closing fade.
  claim if result.last() is some(last) { deck.is_asleep(last) }
  claim every at in max(result.size - fade_beats, 0)..result.size { result[at].bumps.is_empty() }
  claim if trip.end is none { ends_asleep(result) }

  aboard = trip.first_berths()
  var beats = deck.play(aboard, river.all_cues(trip))
  berths = beats.last()?.berths else Frozen.of(aboard)
  asleep = Beat { berths, offsets: List.filled(berths.value.size, 0), bumps: [] }
  beat_count =
    trip.end.map(end => max(end, shortest_piece(beats))) else (beats.size + closing_beats)
  beats.grow_to(beat_count, asleep)
  beats
}
