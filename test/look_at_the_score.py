#!/usr/bin/env python3
# Draws voyages with the built program, and checks what each score shows against its list of bumps or
# the plain model's beats. The table at the end says which scores get which checks.
import colorsys
import functools
import random
import re

import lettering
import model
import program
from score import COLUMN, outline, seconds


class Drawing:
    """A voyage, its score, and what the score is checked against."""

    def __init__(self, voyage):
        self.voyage, self.score = voyage, program.draw(voyage)

    @functools.cached_property
    def columns(self):
        return self.score.columns()

    @functools.cached_property
    def listed(self):
        return program.listing(self.voyage)

    @functools.cached_property
    def piece(self):
        return model.sail(self.voyage)


def check_shapes_are_on_the_page(drawing):
    assert all(drawing.score.page.holds(shape) for shape in drawing.score.shapes)


def check_panels_follow_the_clock(drawing):
    score, columns = drawing.score, drawing.columns
    assert all(upper.bottom < lower.top for upper, lower in zip(score.panels, score.panels[1:]))
    assert score.starts == list(range(0, int(max(columns)) + 1, 30)), score.starts
    assert list(columns) == [beat / 8 for beat in range(len(columns))]


def check_fits_a_window(drawing):
    """It fits beside the scroll bar of a window that's 1920 pixels wide."""
    assert drawing.score.width_on_screen <= 1900, drawing.score.width_on_screen


def check_water_fills_the_panels(drawing):
    score = drawing.score
    rows = score.root.find(".//*[@id='water']")

    def corner_ys(row):
        course = score.root.find(f".//*[@id='{row.get('href')[1:]}']")
        tiles = [outline(tile) for path in course for tile in path.get("d").split("z")]
        return [float(row.get("y")) + y for tile in tiles for _, y in tile]

    # A row is one tile thick, and even where it waves inward, the outermost reaches the shore.
    assert max(corner_ys(rows[0])) - COLUMN < 1
    assert min(corner_ys(rows[-1])) + COLUMN > score.panels[0].bottom - score.panels[0].top - 1


def hue(fill):
    return int(re.match(r"hsl\((\d+),", fill)[1])


def spine(tile):
    """Gives a ribbon's middle at its tile's left edge, halfway along and at its right edge."""
    sections = [tile.section(share) for share in (0, 0.5, 1)]
    [thickness] = {bottom - top for top, bottom in sections}
    assert thickness > COLUMN == tile.right - tile.left
    return [top + thickness / 2 for top, _ in sections]


def follow_ribbons(score, columns):
    """Gives each sleeper's name, from the top down, and their depth in its panel at each moment."""
    count = len(columns[0])
    names, swatches = score.all("name"), score.all("swatch")
    assert len(names) == len(swatches) == count * len(score.panels)
    assert all(len(column) == count for column in columns.values())
    for place in range(count):
        # A ribbon ends at rest, which is where its name and its color stand beside every panel.
        rest = columns[max(columns)][place].middle - score.panels[-1].top
        for panel, name, swatch in zip(score.panels, names[place::count], swatches[place::count]):
            assert swatch.middle == panel.top + rest and abs(name.top - swatch.middle) < COLUMN
            assert name.words == names[place].words and name.left < swatch.left < panel.left

        # A tile passes through its own beat's depth, and each of its edges is halfway between two beats.
        depths, after, edge = {}, rest, rest
        for moment, column in reversed(columns.items()):
            tile = column[place]
            start, depth, end = (y - score.panels[score.panel_of(tile)].top for y in spine(tile))
            assert end == edge == (depth + after) / 2, ("the ribbon is broken", place, moment)
            assert hue(tile.fill) == hue(swatches[place].fill)
            depths[moment], after, edge = depth, depth, start
        yield names[place].words, depths


def check_somebody_bumps(drawing):
    assert drawing.listed


def check_gold_matches_the_list(drawing):
    score, columns = drawing.score, drawing.columns
    names, depths = zip(*follow_ribbons(score, columns))
    assert [tile.words for tile in score.all("gold")] == drawing.listed
    for tile in score.all("gold"):
        moment, shore = score.moment(tile), score.panels[score.panel_of(tile)].top
        lower = sum(spine(ribbon)[1] < tile.middle for ribbon in columns[moment])
        assert 0 < lower < len(names), tile
        time, pair = tile.words.split("  ")
        assert (moment, f"{names[lower - 1]} | {names[lower]}") == (seconds(time), pair), (moment, tile)

        # It fills its column, from the middle of one ribbon to the middle of the next.
        assert (tile.top - shore, tile.bottom - shore) == (depths[lower - 1][moment], depths[lower][moment])
        assert tile.right - tile.left == COLUMN
    glows = [(glow.left, glow.top) for glow in score.all("glow")]
    assert glows == [(tile.left + COLUMN / 2, tile.middle) for tile in score.all("gold")]


def check_gold_touches_its_ribbons(drawing):
    """Halfway along its column, each gold tile's middle is between its two ribbons, and it reaches both."""
    score, columns, beats = drawing.score, drawing.columns, drawing.piece.beats
    bumps = [(at, list(beat.offsets).index(upper)) for at, beat in enumerate(beats) for upper, _ in beat.bumps]
    for tile, (at, index) in zip(score.all("gold"), bumps, strict=True):
        (_, above), (below, _) = (ribbon.section(0.5) for ribbon in columns[at / 8][index : index + 2])
        assert score.moment(tile) == at / 8
        assert tile.top <= above <= tile.middle <= below <= tile.bottom, (tile.words, above, tile.middle, below)


def check_ribbons_are_unbroken_and_in_order(drawing):
    score, columns, beats, ends = drawing.score, drawing.columns, drawing.piece.beats, {}
    for at, beat in enumerate(beats):
        tiles = columns.get(at / 8, [])
        for share in (0, 0.25, 0.5, 0.75, 1):
            for upper, lower in zip(tiles, tiles[1:]):
                assert upper.section(share)[1] < lower.section(share)[0], ("two ribbons overlap", at, share)
        for sleeper, tile in zip(beat.offsets, tiles, strict=True):
            shore = score.panels[at // 240].top
            start, end = ((hue(tile.fill), *(y - shore for y in tile.section(share))) for share in (0, 1))
            assert ends.get(sleeper, start) == start, ("the ribbon is broken", at, sleeper)
            ends[sleeper] = end


def check_nothing_covers_gold(drawing):
    score = drawing.score
    laid = []
    for shape in score.shapes:
        assert not any(shape.overlaps(tile) for tile in laid), shape
        if shape.kind == "gold":
            laid.append(shape)


def check_only_gold_is_golden(drawing):
    score = drawing.score
    paint = re.search(r"\.gold \{ fill: url\(#(\w+)\)", score.style)[1]
    stops = [bytes.fromhex(stop.get("stop-color")[1:]) for stop in score.root.find(f".//*[@id='{paint}']")]
    assert stops and all(35 <= 360 * colorsys.rgb_to_hsv(*stop)[0] <= 60 for stop in stops)
    assert not any(35 <= hue(tile.fill) <= 60 for tile in score.all("ribbon"))


def check_words_match_the_voyage(drawing):
    score, columns, voyage, listed = drawing.score, drawing.columns, drawing.voyage, drawing.listed
    deck = re.search(r"^deck (.*)", voyage, re.MULTILINE)[1]
    labels = [entry.split("~")[0].strip() for entry in deck.split("|")]
    assert [name.words for name in score.all("name")] == labels * len(score.panels)

    marks = []
    for tick, label in score.labeled_ticks("river"):
        index = sum(panel.bottom <= tick.top for panel in score.panels) - 1
        marks.append((score.time_at(index, tick.left), *label.words.split()))
    lines = [line.split() for line in voyage.splitlines() if line[:1].isdigit()]
    assert sorted(marks) == sorted((seconds(time), cause, arrows) for time, cause, arrows in lines)

    sleepers, bumps, length, _ = (part.split()[0] for part in score.all("summary")[0].words.split(" · "))
    assert (int(sleepers), int(bumps), seconds(length)) == (len(labels), len(listed), len(columns) // 8)


def check_lettering(drawing):
    score = drawing.score
    laid = list(score.panels)
    for text in score.lettering():
        assert score.page.holds(text), ("it's off the page", text.kind, text.words)
        assert not any(text.overlaps(other) for other in laid), ("it's over something", text.kind, text.words)
        laid.append(text)


def check_panels_match_the_model(drawing):
    assert drawing.score.starts == [at / 8 for at in range(0, len(drawing.piece.beats), 240)]


def check_place_numbers(drawing):
    score, place_count = drawing.score, drawing.piece.place_count
    numbers = score.all("place")
    assert [int(number.words) for number in numbers] == list(range(1, place_count + 1)) * len(score.panels)
    for index, number in enumerate(numbers):
        assert score.panels[index // place_count].top < number.top < score.panels[index // place_count].bottom


def depth_gauge(drawing):
    """Gives a function for where a hammock belongs on the page, measured from the middle of its place's number."""
    numbers, place_count = drawing.score.all("place"), drawing.piece.place_count

    def depth(at, sleeper, offset):
        return numbers[at // 240 * place_count + sleeper.place].top - 9 + offset * 36 // model.GAP

    return depth


def ribbon_tiles(drawing):
    """Yields each tile with its beat, its sleeper and their offset in the model."""
    for at, beat in enumerate(drawing.piece.beats):
        for tile, (sleeper, offset) in zip(drawing.columns.get(at / 8, []), beat.offsets.items(), strict=True):
            yield tile, at, sleeper, offset


def ribbon_hues(drawing):
    return {sleeper: hue(tile.fill) for tile, _, sleeper, _ in ribbon_tiles(drawing)}


def check_ribbons_match_the_model(drawing):
    """There's a tile for each sleeper aboard and no other, and a ribbon doesn't join the one before it."""
    beats, depth = drawing.piece.beats, depth_gauge(drawing)

    def seam(at, edge, sleeper):
        """Halfway from one beat to the next, unless that brings two ribbons of the first too close."""
        before, after = beats[max(edge - 1, 0)].offsets, beats[min(edge, len(beats) - 1)].offsets

        def halfway(one):
            return (depth(at, one, before.get(one, 0)) + depth(at, one, after.get(one, before.get(one)))) / 2

        ys = [halfway(one) for one in before] if before.keys() - after.keys() else []
        is_crowded = any(lower - upper < 22 for upper, lower in zip(ys, ys[1:]))
        return depth(at, sleeper, before.get(sleeper, 0)) if is_crowded else halfway(sleeper)

    assert len(drawing.score.all("ribbon")) == sum(len(beat.offsets) for beat in beats)
    for tile, at, sleeper, offset in ribbon_tiles(drawing):
        expected = [seam(at, at, sleeper), depth(at, sleeper, offset), seam(at, at + 1, sleeper)]
        assert spine(tile) == expected, (at, sleeper)


def check_ribbon_colors(drawing):
    """Each ribbon has one color, which differs from that of the one before it in its place."""
    hues = ribbon_hues(drawing)
    assert all(hue(tile.fill) == hues[sleeper] for tile, _, sleeper, _ in ribbon_tiles(drawing))
    for place in range(drawing.piece.place_count):
        in_turn = [color for sleeper, color in hues.items() if sleeper.place == place]
        assert all(earlier != later for earlier, later in zip(in_turn, in_turn[1:]))


def check_names_match_the_model(drawing):
    score, beats, depth, hues = drawing.score, drawing.piece.beats, depth_gauge(drawing), ribbon_hues(drawing)
    named = [(at, sleeper) for at in range(0, len(beats), 240) for sleeper in beats[at].offsets]
    for name, swatch, (at, sleeper) in zip(score.all("name"), score.all("swatch"), named, strict=True):
        assert (name.words, hue(swatch.fill)) == (sleeper.label, hues[sleeper])
        assert swatch.middle == depth(at, sleeper, 0) == name.top - 9


def check_gold_matches_the_model(drawing):
    score, beats, depth = drawing.score, drawing.piece.beats, depth_gauge(drawing)
    bumps = [(at, *pair) for at, beat in enumerate(beats) for pair in beat.bumps]
    for tile, (at, upper, lower) in zip(score.all("gold"), bumps, strict=True):
        assert (score.moment(tile), tile.words) == (at / 8, f"{model.clock(at)}  {upper.label} | {lower.label}")
        assert tile.top == depth(at, upper, beats[at].offsets[upper])
        assert 0 <= depth(at, lower, beats[at].offsets[lower]) - tile.bottom <= (lower.place > upper.place + 1)


def check_heading_counts_everybody(drawing):
    boardings = sum(words == "boards" for beat in drawing.piece.beats for _, words in beat.moves)
    assert drawing.score.all("summary")[0].words.startswith(f"{len(drawing.piece.starters) + boardings} sleeper")


def check_moves_are_marked(drawing):
    score = drawing.score
    marks, boxes = [], [text for text in score.lettering() if text.kind == "move"]
    for tick, label in score.labeled_ticks("move"):
        assert not any(tick.overlaps(text) for text in boxes), ("its tick crosses another's words", label)
        index = sum(panel.bottom <= tick.top for panel in score.panels) - 1
        marks.append((score.time_at(index, tick.left), label.words))
    moves = [(at, *move) for at, beat in enumerate(drawing.piece.beats) for move in beat.moves]
    assert marks == [(at / 8, f"{sleeper.label} {words} · place {sleeper.place + 1}") for at, sleeper, words in moves]


BUMPING_DECKS = [
    program.NIGHT_BOAT,
    # The widest swings.
    "deck C4~1000 | D4~10 | E4~300 | F4~990\n" + "0:00 roll >>>>>\n0:40 log <<<<<\n" * 3,
    # A bump in a panel's last column, and one in its first.
    "deck C4~100 | D4~100\n0:29.625 log >>",
    "deck C4~100 | D4~100\n1:00 log <\n0:29.75 log >>",
    # A long title and a long name.
    f"title {'Far ' * 30}\ndeck {'Maria ' * 20}C4~70 | D4~200\n0:03 barge <<<",
]
CHANGING_DECKS = [
    "deck - | C4~400 | - | D4~100 | -\n0:01 log >>>>>",
    "deck C4~100\n0:00 leave 1\n0:40 log >",
    f"deck - | C4~100\n0:29.875 board 1 {'W' * 200} C4~100\n0:30 leave 2",
    "deck C4~100\n" + "".join(f"0:{time} leave 1\n0:{time} board 1 C4~100\n" for time in range(20, 40)),
    # Six miss the boat between two who hang in one place, which is once around the seven colors.
    "deck C4~1000 | D4~100\n0:01 leave 2\n0:01 log >>>>>\n0:40 board 2 F4~100\n"
    + "".join(f"{model.clock(at)} board 2 E4~100\n{model.clock(at + 1)} leave 2\n" for at in range(16, 22)),
]
HARD_SWINGS = [
    "deck Ana C4~80 | Bia E4~250 | Caio G4~250 | Davi C5~250\n"
    "0:04 roll >>>>>\n0:07 roll <<<<\n0:07 wake <<<<<\n0:10 roll >>>",
    "deck C4~250 | D4~140 | E4~140 | G4~160 | A4~250\n0:03 wake <<<<<\n0:12 log <<<<<",
]


def widest_words():
    """No words are wider than a run of their widest letter. A / | or ~ means something in a voyage."""
    for letter in sorted(set(lettering.WIDTHS) - set(" /|~")):
        start = "i" if letter == "-" else ""  # A name can't begin with a dash.
        yield f"title {letter * 200}\ndeck {start}{letter * 200} C4~100"


def busy_river(dice, line_count):
    """A river whose lines are all around the end of the first panel."""
    voyage = "deck C4~100\n"
    for _ in range(line_count):
        time = 25 + dice.randrange(80) / 8
        voyage += f"0:{time:.3f} {dice.choice(['log', 'roll', 'wake', 'barge'])} {'>' * dice.randint(1, 5)}\n"
    return voyage


def changing_decks(dice):
    """Voyages with empty places, boardings or leavings. Ten of the short ones come again with an end."""
    short = CHANGING_DECKS + [model.random_voyage(dice) for _ in range(25)]
    return [program.TWO_PORTS] + short + [model.with_random_end(voyage, dice) for voyage in short[:10]]


def stormy_voyage(dice):
    """A few sleepers in the hardest swings, who leave and board in the thick of them."""
    ropes = [dice.choice([10, 30, 80, 250, 1000]) for _ in range(dice.randint(2, 6))]
    start, lines = dice.choice([0, 220]), ["deck " + " | ".join(f"C4~{rope}" for rope in ropes)]
    for _ in range(dice.randint(3, 12)):
        cause = dice.choice(["log", "log", "roll", "wake"])
        lines.append(f"{model.clock(start + dice.randrange(30))} {cause} {dice.choice('<>') * 5}")
    for place in dice.sample(range(len(ropes)), dice.randrange(len(ropes))):
        at = start + dice.randrange(40)
        lines.append(f"{model.clock(at)} leave {place + 1}")
        lines.append(f"{model.clock(at + dice.choice([0, 1, 5]))} board {place + 1} D4~{dice.choice(ropes)}")
    return "\n".join(lines)


FIXED_DECK_CHECKS = [
    check_shapes_are_on_the_page,
    check_panels_follow_the_clock,
    check_water_fills_the_panels,
    check_gold_matches_the_list,
    check_nothing_covers_gold,
    check_only_gold_is_golden,
    check_words_match_the_voyage,
    check_lettering,
]
CHANGING_DECK_CHECKS = [
    check_shapes_are_on_the_page,
    check_panels_match_the_model,
    check_place_numbers,
    check_ribbons_match_the_model,
    check_ribbon_colors,
    check_names_match_the_model,
    check_gold_matches_the_model,
    check_heading_counts_everybody,
    check_moves_are_marked,
    check_nothing_covers_gold,
    check_lettering,
]

# Each row has a name, some voyages, and the checks that each of their scores gets.
dice = random.Random(1)
SAMPLES = [program.NIGHT_BOAT, program.TWO_PORTS]
TABLE = [
    ("a calm deck", ["deck C4~100"], FIXED_DECK_CHECKS),
    ("fixed decks that bump", BUMPING_DECKS, [check_somebody_bumps, *FIXED_DECK_CHECKS]),
    ("the widest words", widest_words(), [check_lettering]),
    (
        "rivers from quiet to crowded",
        [busy_river(dice, line_count) for line_count in range(1, 41)],
        [check_lettering, check_words_match_the_voyage],
    ),
    ("changing decks", changing_decks(dice), CHANGING_DECK_CHECKS),
    (
        "hard swings, the samples and storms",
        HARD_SWINGS + SAMPLES + [stormy_voyage(dice) for _ in range(40)],
        [check_gold_touches_its_ribbons, check_ribbons_are_unbroken_and_in_order],
    ),
    ("the samples, at any length", SAMPLES + [program.NIGHT_BOAT + "end 20:00"], [check_fits_a_window]),
]

for name, voyages, checks in TABLE:
    for voyage in voyages:
        print(f"== {name}\n{voyage}", flush=True)
        drawing = Drawing(voyage)
        for check in checks:
            check(drawing)
