#!/usr/bin/env python3
# Plays voyages that have an end line with the built program, and measures the sound, score and list.
import math

import program
from program import NIGHT_BOAT, RATE
from score import seconds

PAIR = "deck Ana C4~100 | Bia E4~100\n0:00 log >>\n"


def check(voyage, length, panel_count, last_ribbon_count):
    """Checks that all three outputs have this length, and gives the sound's samples."""
    samples, score = program.play_and_draw(voyage)
    *lines, last = program.listing(voyage)
    assert last == f"{length}  the end", last
    assert len(samples) / 2 == RATE * seconds(length)

    columns = score.columns()
    assert list(columns) == [beat / 8 for beat in range(int(8 * seconds(length)))]
    assert len(columns.get(seconds(length) - 1 / 8, [])) == last_ribbon_count
    assert len(score.panels) == panel_count
    assert all(score.page.holds(shape) for shape in score.shapes)
    assert score.all("summary")[0].words.split(" · ")[2] == length.split(".")[0]
    assert [tile.words for tile in score.all("gold")] == [line for line in lines if "|" in line]
    return samples


check("deck C4~100\nend 0:00", "0:00.000", 0, 0)
check("deck C4~100\nend 0:00.125", "0:00.125", 1, 1)
check("deck C4~100\nend 0:30", "0:30.000", 1, 1)
check("deck C4~100\nend 0:30.07", "0:30.125", 2, 1)
check(PAIR + "0:05 leave 1\nend 1:05", "1:05.000", 3, 1)

# These two come too soon, for a leaving and for the bump at 0:00.250.
check(PAIR + "0:40 leave 1\nend 0:10", "0:40.125", 2, 1)
check(PAIR + "0:00.375 leave 1\n0:00.375 leave 2\n0:00.375 board 1 G4~100\nend 0:02", "0:04.375", 1, 1)

# The night boat used to be over at 2:27. Now its engine is heard in every second until 3:00.
samples = check(NIGHT_BOAT + "end 3:00", "3:00.000", 6, 12)
assert len(samples) == 2 * 8_640_000
levels = [math.hypot(*samples[2 * RATE * second : 2 * RATE * (second + 1)]) for second in range(150, 180)]
assert min(levels[:-4]) > 0.98 * max(levels) > 300 * math.sqrt(2 * RATE), levels
assert 0.9 * levels[-5] > levels[-4] > levels[-3] > levels[-2] > levels[-1] > 0, levels
assert list(samples[-2:]) == [0, 0]
