#!/usr/bin/env python3
# Draws voyages with the built program, and checks what each score shows against its list of bumps.
import colorsys
import random
import re

import lettering
import model
import program
from score import COLUMN, outline, seconds

VOYAGES = {
    "sample": program.NIGHT_BOAT,
    "calm": "deck C4~100",
    "wild": "deck C4~1000 | D4~10 | E4~300 | F4~990\n" + "0:00 roll >>>>>\n0:40 log <<<<<\n" * 3,
    "last column": "deck C4~100 | D4~100\n0:29.625 log >>",
    "first column": "deck C4~100 | D4~100\n1:00 log <\n0:29.75 log >>",
    "long words": f"title {'Far ' * 30}\ndeck {'Maria ' * 20}C4~70 | D4~200\n0:03 barge <<<",
}


def check_page(score, columns):
    assert all(score.page.holds(shape) for shape in score.shapes)
    assert all(upper.bottom < lower.top for upper, lower in zip(score.panels, score.panels[1:]))
    assert score.starts == list(range(0, int(max(columns)) + 1, 30)), score.starts
    assert list(columns) == [beat / 8 for beat in range(len(columns))]


def check_water_fills_the_panels(score):
    rows = score.root.find(".//*[@id='water']")

    def corner_ys(row):
        course = score.root.find(f".//*[@id='{row.get('href')[1:]}']")
        tiles = [outline(tile) for path in course for tile in path.get("d").split("z")]
        return [float(row.get("y")) + y for tile in tiles for _, y in tile]

    # A row is one tile thick, and even where it waves inward, the outermost reaches the shore.
    assert max(corner_ys(rows[0])) - COLUMN < 1
    assert min(corner_ys(rows[-1])) + COLUMN > score.panels[0].bottom - score.panels[0].top - 1


def hue(fill):
    return int(re.match(r"hsl\((\d+),", fill)[1])


def spine(tile):
    """Gives a ribbon's middle at its tile's left edge, halfway along and at its right edge."""
    sections = [tile.section(share) for share in (0, 0.5, 1)]
    [thickness] = {bottom - top for top, bottom in sections}
    assert thickness > COLUMN == tile.right - tile.left
    return [top + thickness / 2 for top, _ in sections]


def follow_ribbons(score, columns):
    """Gives each sleeper's name, from the top down, and their depth in its panel at each moment."""
    count = len(columns[0])
    names, swatches = score.all("name"), score.all("swatch")
    assert len(names) == len(swatches) == count * len(score.panels)
    assert all(len(column) == count for column in columns.values())
    for place in range(count):
        # A ribbon ends at rest, which is where its name and its color stand beside every panel.
        rest = columns[max(columns)][place].middle - score.panels[-1].top
        for panel, name, swatch in zip(score.panels, names[place::count], swatches[place::count]):
            assert swatch.middle == panel.top + rest and abs(name.top - swatch.middle) < COLUMN
            assert name.words == names[place].words and name.left < swatch.left < panel.left

        # A tile passes through its own beat's depth, and each of its edges is halfway between two beats.
        depths, after, edge = {}, rest, rest
        for moment, column in reversed(columns.items()):
            tile = column[place]
            start, depth, end = (y - score.panels[score.panel_of(tile)].top for y in spine(tile))
            assert end == edge == (depth + after) / 2, ("the ribbon is broken", place, moment)
            assert hue(tile.fill) == hue(swatches[place].fill)
            depths[moment], after, edge = depth, depth, start
        yield names[place].words, depths


def check_gold(score, columns, listed):
    names, depths = zip(*follow_ribbons(score, columns))
    assert [tile.words for tile in score.all("gold")] == listed
    for tile in score.all("gold"):
        moment, shore = score.moment(tile), score.panels[score.panel_of(tile)].top
        lower = sum(spine(ribbon)[1] < tile.middle for ribbon in columns[moment])
        assert 0 < lower < len(names), tile
        time, pair = tile.words.split("  ")
        assert (moment, f"{names[lower - 1]} | {names[lower]}") == (seconds(time), pair), (moment, tile)

        # It fills its column, from the middle of one ribbon to the middle of the next.
        assert (tile.top - shore, tile.bottom - shore) == (depths[lower - 1][moment], depths[lower][moment])
        assert tile.right - tile.left == COLUMN
    glows = [(glow.left, glow.top) for glow in score.all("glow")]
    assert glows == [(tile.left + COLUMN / 2, tile.middle) for tile in score.all("gold")]


def check_gold_touches_its_ribbons(score, beats):
    """Halfway along its column, each gold tile's middle is between its two ribbons, and it reaches both."""
    columns = score.columns()
    bumps = [(at, list(beat.offsets).index(upper)) for at, beat in enumerate(beats) for upper, _ in beat.bumps]
    for tile, (at, index) in zip(score.all("gold"), bumps, strict=True):
        (_, above), (below, _) = (ribbon.section(0.5) for ribbon in columns[at / 8][index : index + 2])
        assert score.moment(tile) == at / 8
        assert tile.top <= above <= tile.middle <= below <= tile.bottom, (tile.words, above, tile.middle, below)


def check_ribbons_are_unbroken_and_in_order(score, beats):
    columns, ends = score.columns(), {}
    for at, beat in enumerate(beats):
        tiles = columns.get(at / 8, [])
        for share in (0, 0.25, 0.5, 0.75, 1):
            for upper, lower in zip(tiles, tiles[1:]):
                assert upper.section(share)[1] < lower.section(share)[0], ("two ribbons overlap", at, share)
        for sleeper, tile in zip(beat.offsets, tiles, strict=True):
            shore = score.panels[at // 240].top
            start, end = ((hue(tile.fill), *(y - shore for y in tile.section(share))) for share in (0, 1))
            assert ends.get(sleeper, start) == start, ("the ribbon is broken", at, sleeper)
            ends[sleeper] = end


def check_nothing_covers_gold(score):
    laid = []
    for shape in score.shapes:
        assert not any(shape.overlaps(tile) for tile in laid), shape
        if shape.kind == "gold":
            laid.append(shape)


def check_only_gold_is_golden(score):
    paint = re.search(r"\.gold \{ fill: url\(#(\w+)\)", score.style)[1]
    stops = [bytes.fromhex(stop.get("stop-color")[1:]) for stop in score.root.find(f".//*[@id='{paint}']")]
    assert stops and all(35 <= 360 * colorsys.rgb_to_hsv(*stop)[0] <= 60 for stop in stops)
    assert not any(35 <= hue(tile.fill) <= 60 for tile in score.all("ribbon"))


def check_words(score, columns, voyage, listed):
    deck = re.search(r"^deck (.*)", voyage, re.MULTILINE)[1]
    labels = [entry.split("~")[0].strip() for entry in deck.split("|")]
    assert [name.words for name in score.all("name")] == labels * len(score.panels)

    marks = []
    for tick, label in score.labeled_ticks("river"):
        index = sum(panel.bottom <= tick.top for panel in score.panels) - 1
        marks.append((score.time_at(index, tick.left), *label.words.split()))
    lines = [line.split() for line in voyage.splitlines() if line[:1].isdigit()]
    assert sorted(marks) == sorted((seconds(time), cause, arrows) for time, cause, arrows in lines)

    sleepers, bumps, length, _ = (part.split()[0] for part in score.all("summary")[0].words.split(" · "))
    assert (int(sleepers), int(bumps), seconds(length)) == (len(labels), len(listed), len(columns) // 8)


def check_lettering(score):
    laid = list(score.panels)
    for text in score.lettering():
        assert score.page.holds(text), ("it's off the page", text.kind, text.words)
        assert not any(text.overlaps(other) for other in laid), ("it's over something", text.kind, text.words)
        laid.append(text)


def check_changing_deck(score, voyage):
    """Checks a score with empty places, boardings or leavings against the plain model's beats."""
    piece = model.sail(voyage)
    place_count, starters, beats = piece.place_count, piece.starters, piece.beats
    assert score.starts == [at / 8 for at in range(0, len(beats), 240)]
    numbers, columns = score.all("place"), score.columns()
    assert [int(number.words) for number in numbers] == list(range(1, place_count + 1)) * len(score.panels)
    for index, number in enumerate(numbers):
        assert score.panels[index // place_count].top < number.top < score.panels[index // place_count].bottom

    def depth(at, sleeper, offset):
        """Measured from the middle of the number of the sleeper's place."""
        return numbers[at // 240 * place_count + sleeper.place].top - 9 + offset * 36 // model.GAP

    def seam(at, edge, sleeper):
        """Halfway from one beat to the next, unless that brings two ribbons of the first too close."""
        before, after = beats[max(edge - 1, 0)].offsets, beats[min(edge, len(beats) - 1)].offsets

        def halfway(one):
            return (depth(at, one, before.get(one, 0)) + depth(at, one, after.get(one, before.get(one)))) / 2

        ys = [halfway(one) for one in before] if before.keys() - after.keys() else []
        is_crowded = any(lower - upper < 22 for upper, lower in zip(ys, ys[1:]))
        return depth(at, sleeper, before.get(sleeper, 0)) if is_crowded else halfway(sleeper)

    # There's a tile for each sleeper aboard and no other, and a ribbon doesn't join the one before it.
    hues = {}
    assert len(score.all("ribbon")) == sum(len(beat.offsets) for beat in beats)
    for at, beat in enumerate(beats):
        for tile, (sleeper, offset) in zip(columns.get(at / 8, []), beat.offsets.items(), strict=True):
            expected = [seam(at, at, sleeper), depth(at, sleeper, offset), seam(at, at + 1, sleeper)]
            assert spine(tile) == expected, (at, sleeper)
            assert hues.setdefault(sleeper, hue(tile.fill)) == hue(tile.fill)
    for place in range(place_count):
        in_turn = [color for sleeper, color in hues.items() if sleeper.place == place]
        assert all(earlier != later for earlier, later in zip(in_turn, in_turn[1:]))

    named = [(at, sleeper) for at in range(0, len(beats), 240) for sleeper in beats[at].offsets]
    for name, swatch, (at, sleeper) in zip(score.all("name"), score.all("swatch"), named, strict=True):
        assert (name.words, hue(swatch.fill)) == (sleeper.label, hues[sleeper])
        assert swatch.middle == depth(at, sleeper, 0) == name.top - 9

    bumps = [(at, *pair) for at, beat in enumerate(beats) for pair in beat.bumps]
    for tile, (at, upper, lower) in zip(score.all("gold"), bumps, strict=True):
        assert (score.moment(tile), tile.words) == (at / 8, f"{model.clock(at)}  {upper.label} | {lower.label}")
        assert tile.top == depth(at, upper, beats[at].offsets[upper])
        assert 0 <= depth(at, lower, beats[at].offsets[lower]) - tile.bottom <= (lower.place > upper.place + 1)

    moves = [(at, *move) for at, beat in enumerate(beats) for move in beat.moves]
    count = len(starters) + sum(words == "boards" for _, _, words in moves)
    assert score.all("summary")[0].words.startswith(f"{count} sleeper")

    marks, boxes = [], [text for text in score.lettering() if text.kind == "move"]
    for tick, label in score.labeled_ticks("move"):
        assert not any(tick.overlaps(text) for text in boxes), ("its tick crosses another's words", label)
        index = sum(panel.bottom <= tick.top for panel in score.panels) - 1
        marks.append((score.time_at(index, tick.left), label.words))
    assert marks == [(at / 8, f"{sleeper.label} {words} · place {sleeper.place + 1}") for at, sleeper, words in moves]


def stormy_voyage(dice):
    """A few sleepers in the hardest swings, who leave and board in the thick of them."""
    ropes = [dice.choice([10, 30, 80, 250, 1000]) for _ in range(dice.randint(2, 6))]
    start, lines = dice.choice([0, 220]), ["deck " + " | ".join(f"C4~{rope}" for rope in ropes)]
    for _ in range(dice.randint(3, 12)):
        cause = dice.choice(["log", "log", "roll", "wake"])
        lines.append(f"{model.clock(start + dice.randrange(30))} {cause} {dice.choice('<>') * 5}")
    for place in dice.sample(range(len(ropes)), dice.randrange(len(ropes))):
        at = start + dice.randrange(40)
        lines.append(f"{model.clock(at)} leave {place + 1}")
        lines.append(f"{model.clock(at + dice.choice([0, 1, 5]))} board {place + 1} D4~{dice.choice(ropes)}")
    return "\n".join(lines)


for title, voyage in VOYAGES.items():
    print(title, flush=True)
    score, listed = program.draw(voyage), program.listing(voyage)
    assert listed or title == "calm"
    columns = score.columns()
    check_page(score, columns)
    check_water_fills_the_panels(score)
    check_gold(score, columns, listed)
    check_nothing_covers_gold(score)
    check_only_gold_is_golden(score)
    check_words(score, columns, voyage, listed)
    check_lettering(score)

# No words are wider than a run of their widest letter. A / | or ~ means something in a voyage.
for letter in sorted(set(lettering.WIDTHS) - set(" /|~")):
    start = "i" if letter == "-" else ""  # A name can't begin with a dash.
    score = program.draw(f"title {letter * 200}\ndeck {start}{letter * 200} C4~100")
    check_lettering(score)

# Rivers from quiet to crowded, around the end of the first panel.
dice = random.Random(1)
for count in range(1, 41):
    voyage = "deck C4~100\n"
    for _ in range(count):
        time = 25 + dice.randrange(80) / 8
        voyage += f"0:{time:.3f} {dice.choice(['log', 'roll', 'wake', 'barge'])} {'>' * dice.randint(1, 5)}\n"
    score, listed = program.draw(voyage), program.listing(voyage)
    check_lettering(score)
    check_words(score, score.columns(), voyage, listed)

CHANGING_DECKS = [
    program.TWO_PORTS,
    "deck - | C4~400 | - | D4~100 | -\n0:01 log >>>>>",
    "deck C4~100\n0:00 leave 1\n0:40 log >",
    f"deck - | C4~100\n0:29.875 board 1 {'W' * 200} C4~100\n0:30 leave 2",
    "deck C4~100\n" + "".join(f"0:{time} leave 1\n0:{time} board 1 C4~100\n" for time in range(20, 40)),
    # Six miss the boat between two who hang in one place, which is once around the seven colors.
    "deck C4~1000 | D4~100\n0:01 leave 2\n0:01 log >>>>>\n0:40 board 2 F4~100\n"
    + "".join(f"{model.clock(at)} board 2 E4~100\n{model.clock(at + 1)} leave 2\n" for at in range(16, 22)),
]
voyages = CHANGING_DECKS + [model.random_voyage(dice) for _ in range(25)]
for voyage in voyages + [model.with_random_end(voyage, dice) for voyage in voyages[1:11]]:
    print(voyage.splitlines()[0], flush=True)
    score = program.draw(voyage)
    assert all(score.page.holds(shape) for shape in score.shapes)
    check_changing_deck(score, voyage)
    check_nothing_covers_gold(score)
    check_lettering(score)

HARD_SWINGS = [
    "deck Ana C4~80 | Bia E4~250 | Caio G4~250 | Davi C5~250\n"
    "0:04 roll >>>>>\n0:07 roll <<<<\n0:07 wake <<<<<\n0:10 roll >>>",
    "deck C4~250 | D4~140 | E4~140 | G4~160 | A4~250\n0:03 wake <<<<<\n0:12 log <<<<<",
]
for voyage in HARD_SWINGS + [program.NIGHT_BOAT, program.TWO_PORTS] + [stormy_voyage(dice) for _ in range(40)]:
    print(voyage, flush=True)
    score, beats = program.draw(voyage), model.sail(voyage).beats
    check_gold_touches_its_ribbons(score, beats)
    check_ribbons_are_unbroken_and_in_order(score, beats)

# Both samples fit beside the scroll bar of a window that's 1920 pixels wide, however long they are.
for voyage in [program.NIGHT_BOAT, program.NIGHT_BOAT + "end 20:00", program.TWO_PORTS]:
    score = program.draw(voyage)
    assert score.width_on_screen <= 1900, score.width_on_screen
