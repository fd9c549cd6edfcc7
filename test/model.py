# A slow, plain ferry, written from the rules for boarding and leaving. It keeps a slot for each place,
# asks the river afresh on every beat, and shares no code with the program.
import dataclasses
import itertools
import math

from score import seconds

GAP = 100_000


@dataclasses.dataclass(eq=False)
class Sleeper:
    label: str
    rope: int
    place: int
    offset: int = 0
    speed: int = 0


@dataclasses.dataclass
class Beat:
    moves: list  # Each is (sleeper, what they do).
    offsets: dict  # For each sleeper aboard, from the bow.
    bumps: list  # Each is two sleepers.


@dataclasses.dataclass
class Piece:
    place_count: int
    starters: list  # The deck line's sleepers.
    beats: list


def read_sleeper(entry, place):
    label, rest = entry.split("~")
    return Sleeper(label.strip(), int(rest.split()[0]), place)


def clock(beat):
    return f"{beat // 480}:{beat % 480 / 8:06.3f}"


def room(left, right):
    """Rows are 58 pixels apart and ribbons 22 wide, so the 36 between two are one gap."""
    return (58 * (right.place - left.place) - 22) * GAP // 36


def have_met(*pair):
    left, right = sorted(pair, key=lambda sleeper: sleeper.place)
    return left.offset - right.offset >= room(left, right)


# Each wave's length and lag in beats, and its shape.
WAVES = {
    "roll": (12, 0, lambda x: 2000 * math.sin(math.pi * x)),
    "wake": (28, 4, lambda x: 1000 * math.sin(math.tau * x)),
    "barge": (384, 5, lambda x: 450 * math.sin(math.pi * x) * math.sin(math.tau * x * (6.5 + 5 * x))),
}


def pushes(at, river, place_count, aboard):
    """Gives the push on each place, and whether the river is calm for good."""
    amounts, is_calm = [0] * place_count, True
    for start, cause, arrows in river:
        sign = 1 if arrows[0] == ">" else -1
        if cause == "log":
            is_calm &= at > start
            if at == start and aboard:
                amounts[aboard[::sign][0].place] += sign * 20_000 * len(arrows)
            continue
        length, lag, shape = WAVES[cause]
        for distance, place in enumerate(range(place_count)[::sign]):
            age = at - start - lag * distance
            is_calm &= age >= length
            if 0 <= age < length:
                amounts[place] += sign * round(shape((age + 0.5) / length) * len(arrows))
    return [max(-2 * GAP, min(amount, 2 * GAP)) for amount in amounts], is_calm


def fade(amount, friction):
    return int(math.copysign(max(abs(amount) - abs(amount) // 600 - friction, 0), amount))


def swing(aboard, drowsiness):
    """Moves everybody on by a beat, and gives the pairs who bump."""
    for one in aboard:
        offset = int(((one.rope - 1) * one.offset + one.rope * one.speed) / (one.rope + 1))
        speed = int(((one.rope - 1) * one.speed - 4 * one.offset) / (one.rope + 1))
        one.offset, one.speed = fade(offset, 150 * drowsiness), fade(speed, 25 * drowsiness)
    pairs = list(zip(aboard, aboard[1:]))
    for left, right in pairs:
        right.offset = max(right.offset, min(left.offset - room(left, right), 0))
    for left, right in reversed(pairs):
        left.offset = min(left.offset, max(right.offset + room(left, right), 0))
    bumps = [pair for pair in pairs if have_met(*pair)]
    for left, right in bumps:
        left.speed, right.speed = sorted([left.speed, right.speed])
    return bumps


def written_end(voyage):
    """Gives the beat of the end line, or None."""
    times = [line.split()[1] for line in voyage.splitlines() if line.startswith("end ")]
    return round(8 * seconds(times[0])) if times else None


def close(beats, aboard, end):
    """Lets a settled deck rest until the end, and until the fade has no bump in it."""
    rest = Beat([], dict.fromkeys(aboard, 0), [])
    if end is None:
        return beats + [rest] * 32
    while len(beats) < end or any(beat.bumps for beat in beats[-32:]):
        beats.append(rest)
    return beats


def sail(voyage):
    """Gives the whole piece."""
    [deck] = [line[5:].split("|") for line in voyage.splitlines() if line.startswith("deck ")]
    slots = [None if entry.strip() == "-" else read_sleeper(entry, place) for place, entry in enumerate(deck)]
    lines = [line.split(None, 2) for line in voyage.splitlines() if line[:1].isdigit()]
    lines = [(round(8 * seconds(time)), verb, rest) for time, verb, rest in lines]
    river = [line for line in lines if line[1] not in ("board", "leave")]
    starters, waiting, beats, quiet = list(filter(None, slots)), {}, [], 0
    for at in itertools.count():
        moves = []
        for place in sorted(int(rest) - 1 for beat, verb, rest in lines if (beat, verb) == (at, "leave")):
            moves.append((slots[place], "leaves") if slots[place] else (waiting.pop(place), "misses the boat"))
            slots[place] = None
        for number, entry in [rest.split(None, 1) for beat, verb, rest in lines if (beat, verb) == (at, "board")]:
            waiting[int(number) - 1] = read_sleeper(entry, int(number) - 1)
        for place in sorted(waiting):
            if not any(have_met(other, waiting[place]) for other in slots if other):
                slots[place] = waiting.pop(place)
                moves.append((slots[place], "boards"))

        aboard = list(filter(None, slots))
        amounts, is_calm = pushes(at, river, len(slots), aboard)
        is_still = not any(one.offset or one.speed for one in aboard)
        if is_calm and is_still and not moves and all(beat < at for beat, _, _ in lines):
            assert not waiting
            return Piece(len(slots), starters, close(beats, aboard, written_end(voyage)))
        if any(amounts):
            quiet = 0
        for one in aboard:
            one.speed += amounts[one.place]
        bumps = swing(aboard, 1 + quiet // 32)
        quiet = 0 if bumps else quiet + 1
        beats.append(Beat(moves, {one: one.offset for one in aboard}, bumps))


def listing(voyage):
    lines, beats = [], sail(voyage).beats
    for at, beat in enumerate(beats):
        lines += [f"{clock(at)}  {sleeper.label} {words}" for sleeper, words in beat.moves]
        lines += [f"{clock(at)}  {left.label} | {right.label}" for left, right in beat.bumps]
    return lines if written_end(voyage) is None else lines + [f"{clock(len(beats))}  the end"]


def random_voyage(dice):
    """A busy voyage with no mistake in it, around the end of the score's first panel."""
    numbers = itertools.count()

    def somebody():
        name = dice.choice(["", "Zé", "DONA MARIA DA CONCEIÇÃO"])
        return f"{name}{next(numbers)} C4~{dice.choice([10, 60, 100, 140, 400, 1000])}"

    deck = [somebody()] + [dice.choice(["-", somebody()]) for _ in range(dice.randrange(12))]
    dice.shuffle(deck)
    start, lines = dice.choice([0, 200, 240]), []
    for number, entry in enumerate(deck, 1):
        at, is_taken = start, entry != "-"
        for _ in range(dice.randint(number == 1, 5)):
            at += dice.choice([0, 0, 1, 8, dice.randrange(40)])
            lines.append(f"{clock(at)} leave {number}" if is_taken else f"{clock(at)} board {number} {somebody()}")
            is_taken = not is_taken
            at += is_taken  # Nobody can board and leave in one beat.
    for _ in range(dice.randrange(6)):
        cause, arrows = dice.choice(["log", "log", *WAVES]), dice.choice("<>") * dice.randint(1, 5)
        lines.append(f"{clock(max(start + dice.randrange(-20, 30), 0))} {cause} {arrows}")
    dice.shuffle(lines)
    return "\n".join([f"deck {' | '.join(deck)}", *lines])


def with_random_end(voyage, dice):
    """Adds an end on any line. It's early, late, or close to when the deck has settled."""
    settled = len(sail(voyage).beats) - 32
    end = dice.choice([dice.randrange(settled), max(settled + dice.randint(-2, 33), 0), settled + dice.randrange(500)])
    lines = voyage.splitlines()
    lines.insert(dice.randint(0, len(lines)), f"end {clock(end)}")
    return "\n".join(lines)
