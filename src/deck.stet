// The row of hammocks, and how it moves from one beat to the next.
//
// Everything here is a whole number, and every rounding is toward rest. That's why the deck can be
// proved to settle.
part deck_boarding, deck_lemmas

pub const beats_per_second = 8

// The room between two neighbors who hang still. Offsets and speeds are measured against this.
pub const gap = 100_000

// How wide a hammock is beside that gap. The score draws each part as a pixel.
pub const hammock_parts = 22
pub const gap_parts = 36

// In centimeters. The shortest still takes ten beats to swing there and back, so tiles can draw it.
pub const shortest_rope = 10
pub const longest_rope = 1000
pub type Rope = Int where shortest_rope <= it <= longest_rope

// Each beat, the air takes this share of a swing, and the hooks take a fixed amount more.
const air_divisor = 600
const offset_friction = 150
const speed_friction = 25

// The hooks' friction is multiplied by this. It grows while nothing pushes and nobody bumps, or a
// piece would end with a long minute of swaying that's too gentle to make a sound.
type Drowsiness = Int where it >= 1

fn drowsiness_after(quiet_beats: Size) -> Drowsiness { 1 + quiet_beats / (4 * beats_per_second) }

// The offset is how far it hangs from its place of rest, and the speed is in offset per beat. Both
// are positive toward the stern, which is the end of the row.
pub data Hammock { rope: Rope, offset: Int = 0, speed: Int = 0 }

pub fn Hammock.is_still(self) -> Bool { @offset == 0 and @speed == 0 }

// A pendulum's energy, scaled so that the smallest offset on the longest rope still counts.
spec fn energy(hammock: Hammock) -> Int {
  claim result >= 0

  height(hammock.rope, hammock.offset) + longest_rope * hammock.speed * hammock.speed
}

spec fn height(rope: Rope, offset: Int) -> Int {
  claim result >= 0

  4 * longest_rope * offset * offset / rope
}

fn fade(amount: Int, friction: Int) -> Int {
  require friction > 0
  claim if amount == 0 { result == 0 } else { result * result < amount * amount }

  left = amount - amount / air_divisor
  if left > 0 { max(left - friction, 0) } else { min(left + friction, 0) }
}

// One beat of a free swing. This is the midpoint rule for a pendulum, which adds no energy of its
// own. A rope of one meter takes about four seconds, which is half the speed of life.
fn Hammock.swung(self, drowsiness: Drowsiness) -> Hammock {
  claim result.rope == @rope
  claim if @is_still() { result.is_still() } else { energy(result) < energy(self) }

  offset = ((@rope - 1) * @offset + @rope * @speed) / (@rope + 1)
  speed = ((@rope - 1) * @speed - 4 * @offset) / (@rope + 1)
  next = Hammock {
    rope: @rope,
    offset: fade(offset, drowsiness * offset_friction),
    speed: fade(speed, drowsiness * speed_friction),
  }

  proof midpoint_adds_nothing(@rope, @offset, @speed, offset, speed)

  // The swing only keeps the energy from growing. It's friction that always takes some away.
  proof fading_shrinks(@rope, offset, speed, next.offset, next.speed)
  proof less_sweep_is_less_energy(next, self)
  next
}

// One sleeper, by their position in the voyage's list, and where they hang. The bow is place 0.
pub data Berth { sleeper: Size, place: Size, rope: Rope }

// The room between the hammocks at two places when both hang still, with nobody between them.
pub fn room_between(left_place: Size, right_place: Size) -> Int {
  if right_place == left_place + 1 { return gap }  // This spares most pairs a division.

  // An empty place adds a gap and a hammock's width.
  gap + (right_place - left_place - 1) * gap * (gap_parts + hammock_parts) / gap_parts
}

// The room between the neighbors at `left` and `left + 1`.
fn room_after(berths: [Berth], left: Size) -> Int {
  require left + 1 < berths.size

  room_between(berths[left].place, berths[left + 1].place)
}

pub spec fn runs_from_bow(berths: [Berth]) -> Bool {
  every i in 0..berths.size {
    every j in 0..i { berths[j].place < berths[i].place }
  }
}

// Whether each hammock hangs clear of the one before it, or just touches it.
pub spec fn is_in_order(berths: [Berth], offsets: [Int]) -> Bool {
  berths.size == offsets.size
    and every i in 1..offsets.size { offsets[i - 1] - offsets[i] <= room_after(berths, i - 1) }
}

spec fn total_energy(row: [Hammock]) -> Int {
  claim result >= 0

  row.sum(hammock => energy(hammock))
}

// The hammocks at `left` and `left + 1` touch. `force` is the difference between their speeds.
pub data Bump { left: Size, force: Int }

// Who is aboard, where each of them hangs at the end of a beat, and who bumps there, from the bow
// to the stern. An empty place has no entry, so neighbors are always next to each other here.
// The moves came at the beat's start, and are in the order that they're listed.
pub data Beat {
  berths: Frozen<List<Berth>>,
  offsets: List<Int>,
  bumps: List<Bump>,
  moves: List<Move> = [],
}

// The rules of a beat: nobody has passed through a neighbor, every bump is between two neighbors
// who touch, every two who touch have a bump, and no pair has two.
pub spec fn is_honest(beat: Beat) -> Bool {
  runs_from_bow(beat.berths.value)
    and is_in_order(beat.berths.value, beat.offsets)
    and every bump in beat.bumps { is_touching(beat.berths.value, beat.offsets, bump.left) }
    and every left in 0..beat.offsets.size {
      if is_touching(beat.berths.value, beat.offsets, left) {
        any bump in beat.bumps { bump.left == left }
      }
    }
    and every i in 0..beat.bumps.size {
      every j in 0..i { beat.bumps[j].left < beat.bumps[i].left }
    }
}

pub spec fn is_touching(berths: [Berth], offsets: [Int], left: Int) -> Bool {
  0 <= left < min(berths.size, offsets.size) - 1
    and offsets[left] - offsets[left + 1] == room_after(berths, left)
}

spec fn touches_a_neighbor(berths: [Berth], offsets: [Int], place: Int) -> Bool {
  is_touching(berths, offsets, place - 1) or is_touching(berths, offsets, place)
}

pub spec fn is_asleep(beat: Beat) -> Bool {
  beat.bumps.size == 0 and every offset in beat.offsets { offset == 0 }
}

fn swing_all(edit row: [Hammock], drowsiness: Drowsiness) {
  claim every i in 0..row.size { row[i] == (old row)[i].swung(drowsiness) }
  claim total_energy(row) <= total_energy(old row)
  claim if (old row).any(hammock => not hammock.is_still()) {
    total_energy(row) < total_energy(old row)
  }

  for i in 0..row.size { row[i] = row[i].swung(drowsiness) }
}

// Whether the hammocks at `left` and `left + 1` have met, or would have passed through each other.
spec fn has_met(berths: [Berth], row: [Hammock], left: Int) -> Bool {
  0 <= left < min(berths.size, row.size) - 1
    and row[left].offset - row[left + 1].offset >= room_after(berths, left)
}

spec fn hangs_in_order(berths: [Berth], row: [Hammock]) -> Bool {
  berths.size == row.size and every i in 1..row.size {
    row[i - 1].offset - row[i].offset <= room_after(berths, i - 1)
  }
}

// Stops each hammock where it meets a neighbor. It's always moved back toward its own place of
// rest, so this can't add energy, as sharing the overlap between two different ropes could.
fn stop_at_neighbors(berths: [Berth], edit row: [Hammock]) {
  proved require runs_from_bow(berths) and berths.size == row.size
  claim hangs_in_order(berths, row)
  claim total_energy(row) <= total_energy(old row)

  // Being stopped takes nothing from a shove.
  claim every i in 0..row.size { row[i].speed == (old row)[i].speed }

  // Two who met are left touching, and nobody is moved without being left against a neighbor.
  claim every i in 0..row.size {
    if has_met(berths, old row, i) { has_met(berths, row, i) }
  }

  claim every i in 0..row.size {
    row[i] == (old row)[i] or has_met(berths, row, i - 1) or has_met(berths, row, i)
  }

  for i in 1..row.size {
    invariant every j in 1..i {
      row[j].offset >= min(row[j - 1].offset - room_after(berths, j - 1), 0)
    }

    // Whoever is stopped here isn't past their place of rest, so the second pass leaves them there.
    invariant every j in 0..row.size {
      row[j] == (old row)[j] or (j < i and row[j].offset <= 0 and has_met(berths, row, j - 1))
    }

    limit = min(row[i - 1].offset - room_after(berths, i - 1), 0)
    if row[i].offset < limit {
      proof nearer_is_lower(row[i].rope, limit, row[i].offset)
      row[i].offset = limit
    }
  }

  for i in reverse 1..row.size {
    invariant every j in 1..row.size {
      row[j].offset >= min(row[j - 1].offset - room_after(berths, j - 1), 0)
    }

    // The first pass stopped those who swung toward the bow, so this one leaves each pair apart.
    invariant every j in i..row.size {
      row[j - 1].offset - row[j].offset <= room_after(berths, j - 1)
    }

    limit = max(row[i].offset + room_after(berths, i - 1), 0)
    if row[i - 1].offset > limit {
      proof nearer_is_lower(row[i - 1].rope, limit, row[i - 1].offset)
      row[i - 1].offset = limit
    }
  }
}

spec fn is_lone_touch(berths: [Berth], offsets: [Int], left: Int) -> Bool {
  is_touching(berths, offsets, left)
    and not is_touching(berths, offsets, left - 1)
    and not is_touching(berths, offsets, left + 1)
}

// Whether two neighbors have traded speeds if they were closing, and else kept them.
spec fn has_parted(before: [Hammock], after: [Hammock], left: Int) -> Bool {
  0 <= left < min(before.size, after.size) - 1
    and after[left].speed == min(before[left].speed, before[left + 1].speed)
    and after[left + 1].speed == max(before[left].speed, before[left + 1].speed)
}

// Neighbors who touch trade speeds, as equal weights do. That's how a shove travels down the row.
fn collide(berths: Frozen<List<Berth>>, edit row: [Hammock]) -> Beat {
  proved require runs_from_bow(berths.value) and hangs_in_order(berths.value, row)
  claim is_honest(result) and result.berths == berths
  claim result.offsets == row.map(hammock => hammock.offset)
  claim total_energy(row) == total_energy(old row)
  claim every i in 0..row.size {
    row[i] == (old row)[i] or touches_a_neighbor(berths.value, result.offsets, i)
  }

  // No shove is lost, and two who bump by themselves part with the faster speed toward the stern.
  claim row.sum(hammock => hammock.speed) == (old row).sum(hammock => hammock.speed)
  claim every i in 1..row.size {
    if is_lone_touch(berths.value, result.offsets, i - 1) { has_parted(old row, row, i - 1) }
  }

  offsets = row.map(hammock => hammock.offset)
  var bumps = List<Bump>()
  for right in 1..row.size {
    invariant total_energy(row) == total_energy(old row)
    invariant every bump in bumps {
      bump.left < right - 1 and is_touching(berths.value, offsets, bump.left)
    }

    invariant every j in 0..right - 1 {
      if is_touching(berths.value, offsets, j) {
        any bump in bumps { bump.left == j }
      }
    }

    invariant every j in 0..row.size {
      row[j] == (old row)[j] or (j < right and touches_a_neighbor(berths.value, offsets, j))
    }

    left = right - 1
    if offsets[left] - offsets[right] != room_after(berths.value, left) { continue }

    prove if is_lone_touch(berths.value, offsets, left) { row[left] == (old row)[left] }
    left_speed = row[left].speed
    right_speed = row[right].speed
    bumps.push(Bump { left, force: (left_speed - right_speed).abs() })
    if left_speed > right_speed {
      row[left].speed = right_speed
      row[right].speed = left_speed
    }
  }

  Beat { berths, offsets, bumps }
}

// Moves the row on by one beat.
fn step(berths: Frozen<List<Berth>>, edit row: [Hammock], edit quiet_beats: Size) -> Beat {
  proved require runs_from_bow(berths.value) and berths.size == row.size
  claim is_honest(result) and result.berths == berths
  claim result.offsets == row.map(hammock => hammock.offset)
  claim if (old row).any(hammock => not hammock.is_still()) {
    total_energy(row) < total_energy(old row)
  }

  // No collision is silent. Two whose swings meet are left touching, which is a bump, and whoever
  // touches nobody has swung as if alone on the deck.
  spec drowsiness = drowsiness_after(old quiet_beats)
  claim every i in 1..row.size {
    if (old row)[i - 1].swung(drowsiness).offset - (old row)[i].swung(drowsiness).offset
        >= room_after(berths.value, i - 1) {
      is_touching(berths.value, result.offsets, i - 1)
    }
  }

  claim every i in 0..row.size {
    touches_a_neighbor(berths.value, result.offsets, i) or row[i] == (old row)[i].swung(drowsiness)
  }

  // The speeds that the swings brought to a bump are the ones that it passes on.
  spec swung = (old row).map(hammock => hammock.swung(drowsiness))
  claim row.sum(hammock => hammock.speed) == swung.sum(hammock => hammock.speed)
  claim every i in 1..row.size {
    if is_lone_touch(berths.value, result.offsets, i - 1) { has_parted(swung, row, i - 1) }
  }

  swing_all(edit row, drowsiness_after(quiet_beats))
  stop_at_neighbors(berths.value, edit row)
  beat = collide(berths, edit row)
  quiet_beats = if beat.bumps.is_empty() { quiet_beats + 1 } else { 0 }
  beat
}

// There's a hammock in `row` for each of `berths`. Those who are waiting aren't aboard yet.
type Deck { berths: Frozen<List<Berth>>, row: List<Hammock>, waiting: List<Berth> = [] }

spec fn Deck.is_shipshape(self) -> Bool {
  runs_from_bow(@berths.value) and hangs_in_order(@berths.value, @row)
}

// Leaves the deck alone until everyone is still, and nobody is waiting.
fn settle(edit deck: Deck, edit quiet_beats: Size) -> List<Beat> {
  proved require deck.is_shipshape()
  claim terminates
  claim every hammock in deck.row { hammock.offset == 0 and hammock.speed == 0 }
  claim deck.waiting.is_empty()
  claim every beat in result { is_honest(beat) }
  claim if (old deck).waiting.is_empty() {
    every beat in result { beat.berths == (old deck).berths }
  }

  claim if result.last() is some(last) {
    last.offsets == deck.row.map(hammock => hammock.offset)
  } else {
    deck.row == (old deck).row
  }

  var beats = List<Beat>()
  while deck.row.any(hammock => not hammock.is_still()) or not deck.waiting.is_empty() {
    decreases total_energy(deck.row) + deck.waiting.size
    invariant deck.is_shipshape()

    moves = deck.admit_waiting()
    beats.push(Beat { ..step(deck.berths, edit deck.row, edit quiet_beats), moves })
  }

  beats
}

// What happens to the deck in one beat. There's a push for each place, empty or not, and each knock
// goes to whoever is nearest its end.
pub data Cue {
  leaving: List<Berth> = [],
  arriving: List<Berth> = [],
  pushes: List<Int>,
  bow_knock: Int = 0,
  stern_knock: Int = 0,
}

// The boat can only heel so hard, however many things rock it at once.
pub const hardest_push = 2 * gap

// The whole push on each place, when these are aboard.
pub fn Cue.pushes_on(self, berths: [Berth]) -> List<Int> {
  var pushes = copy @pushes
  if berths.first() is some(nearest) { pushes[nearest.place] += @bow_knock }
  if berths.last() is some(nearest) { pushes[nearest.place] -= @stern_knock }
  for edit push in pushes { push = push.clamp(-hardest_push, hardest_push) }
  pushes
}

// One beat: its leavings, then its boardings, and then the deck moves.
fn follow(edit deck: Deck, cue: Cue, edit quiet_beats: Size) -> Beat {
  proved require deck.is_shipshape()
  claim deck.is_shipshape() and is_honest(result)
  claim result.berths == deck.berths and result.offsets == deck.row.map(hammock => hammock.offset)
  claim if cue.moves_nobody() and (old deck).waiting.is_empty() {
    deck.berths == (old deck).berths and deck.waiting.is_empty()
  }

  moves = deck.exchange(cue.leaving, cue.arriving)

  // A push on an empty place counts too, or who is aboard would change how fast the others settle.
  pushes = cue.pushes_on(deck.berths.value)
  if pushes.any(push => push != 0) { quiet_beats = 0 }
  for i, berth in deck.berths.value { deck.row[i].speed += pushes[berth.place] }
  Beat { ..step(deck.berths, edit deck.row, edit quiet_beats), moves }
}

pub spec fn Cue.moves_nobody(self) -> Bool { @leaving.size == 0 and @arriving.size == 0 }

// Starts with everyone asleep, follows a cue on each beat, and then leaves the hammocks alone until
// they're all still again.
pub fn play(aboard: [Berth], cues: [Cue]) -> List<Beat> {
  require every i in 1..aboard.size { aboard[i - 1].place < aboard[i].place }
  claim terminates
  claim every beat in result { is_honest(beat) }
  claim result.size >= cues.size
  claim if result.last() is some(last) { is_asleep(last) }

  // Nobody comes or goes unless a cue says that somebody does.
  spec is_nonstop = every cue in cues { cue.moves_nobody() }
  claim if is_nonstop {
    every beat in result { beat.berths.value == aboard }
  }

  // A beat doesn't show speeds or who is waiting, so this is what says that none are left at the
  // end.
  claim any settle(_, _) returned settling { result[cues.size..] == settling }

  row = aboard.map(berth => Hammock { rope: berth.rope })
  var deck = Deck { berths: Frozen.of(copy aboard), row }
  var beats = List<Beat>(), quiet_beats: Size = 0
  for at, cue in cues {
    invariant beats.size == at and deck.is_shipshape()
    invariant if at > 0 {
      beats[at - 1].offsets == deck.row.map(hammock => hammock.offset)
    }

    invariant if is_nonstop { deck.berths.value == aboard and deck.waiting.is_empty() }

    beats.push(follow(edit deck, cue, edit quiet_beats))
  }

  beats + settle(edit deck, edit quiet_beats)
}
