// How sleepers come aboard and go ashore, at the start of a beat.
part of deck

pub table Outcome | words: Str {
  boards          | "boards"
  leaves          | "leaves"
  misses          | "misses the boat"
}

pub data Move { berth: Berth, outcome: Outcome }

// Takes a sleeper off the deck at once. One who is still waiting misses the boat.
fn Deck.leave(edit self, berth: Berth) -> Outcome {
  proved require @is_shipshape()
  claim @is_shipshape()
  claim not @berths.value.has(berth) and not @waiting.has(berth)

  // Everybody else hangs and swings just as they did.
  claim if (old @berths).value.find(berth) is some(i) {
    result == :leaves
      and @berths.value == (old @berths).value[..i] + (old @berths).value[i + 1..]
      and @row == (old @row)[..i] + (old @row)[i + 1..]
  } else {
    result == :misses and @berths == old @berths and @row == old @row
  }

  @waiting.retain(other => other != berth)
  i = @berths.value.find(berth) else return :misses
  _ = @berths.edit_value(berths => berths.remove(i))
  _ = @row.remove(i)
  :leaves
}

// Whether a hammock is touching, over or past where somebody would hang at rest in `place`.
fn is_in_the_way(berth: Berth, hammock: Hammock, place: Size) -> Bool {
  if berth.place < place { return hammock.offset >= room_between(berth.place, place) }
  hammock.offset <= -room_between(place, berth.place)
}

spec fn Deck.is_still(self) -> Bool {
  every hammock in @row { hammock.is_still() }
}

// Hangs a newcomer at rest. Returns false if there's no room yet.
fn Deck.board(edit self, berth: Berth) -> Bool {
  proved require @is_shipshape()
  claim @is_shipshape()
  claim total_energy(@row) == total_energy(old @row)
  claim if (old self).is_still() { result and @is_still() }
  claim result == every i in 0..(old @row).size {
    not is_in_the_way((old @berths).value[i], (old @row)[i], berth.place)
  }

  // Everybody else hangs and swings just as they did.
  claim if result {
    any i in 0..=(old @row).size {
      @berths.value == (old @berths).value[..i] + [berth] + (old @berths).value[i..]
        and @row == (old @row)[..i] + [Hammock { rope: berth.rope }] + (old @row)[i..]
    }
  } else {
    @berths == old @berths and @row == old @row
  }

  for i, other in @berths.value {
    if other.place == berth.place { panic("a voyage that boards a taken place is refused") }
    if is_in_the_way(other, @row[i], berth.place) { return false }
  }

  at = @berths.value.partition_point(other => other.place < berth.place)
  @berths.edit_value(berths => berths.insert(at, berth))
  @row.insert(at, Hammock { rope: berth.rope })
  true
}

// Boards all those who are waiting and have room, from the bow to the stern.
fn Deck.admit_waiting(edit self) -> List<Move> {
  proved require @is_shipshape()
  claim @is_shipshape()
  claim total_energy(@row) == total_energy(old @row)
  claim @waiting.size <= (old @waiting).size
  claim if @waiting.size == (old @waiting).size { @berths == old @berths and @row == old @row }

  // A deck that's still has room for everybody.
  claim if (old self).is_still() { @waiting.is_empty() }

  var moves = List<Move>()
  for berth in replace(edit @waiting, []).sorted_by(berth => berth.place) {
    invariant @is_shipshape()
    invariant if (old self).is_still() { @is_still() and @waiting.is_empty() }

    if @board(berth) { moves.push(Move { berth, outcome: :boards }) } else { @waiting.push(berth) }
  }

  moves
}

// A beat's leavings and then its boardings, each from the bow to the stern.
fn Deck.exchange(edit self, leaving: [Berth], arriving: [Berth]) -> List<Move> {
  proved require @is_shipshape()
  claim @is_shipshape()
  claim if leaving.is_empty() and arriving.is_empty() and (old @waiting).is_empty() {
    @berths == old @berths and @waiting.is_empty()
  }

  var moves = List<Move>()
  for berth in leaving.sorted_by(berth => berth.place) {
    invariant @is_shipshape()

    moves.push(Move { berth, outcome: @leave(berth) })
  }

  @waiting.extend(arriving)
  moves + @admit_waiting()
}
