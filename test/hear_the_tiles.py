#!/usr/bin/env python3
# Plays each sample voyage with the built program, and compares its two files, knowing nothing of the
# code: a note must start in the WAV at each moment that has a gold tile in the SVG, and at no other.
from operator import mul, sub

import program
from score import seconds

window = program.RATE // 1000


def corners(levels):
    """The milliseconds with a sudden corner in the wave. Differencing hides the ringing notes."""
    for _ in range(4):
        levels = list(map(sub, levels, [0] + levels))
    peaks = [max(map(abs, levels[at : at + window])) for at in range(0, len(levels), window)]
    return {ms for ms in range(10, len(peaks)) if peaks[ms] > 2 * max(peaks[ms - 10 : ms]) + 20}


def starts_a_note(levels, ms):
    """Whether this millisecond has a sound that the ten before it don't predict, by Burg's method.

    A strike needn't make a corner, since its waves may happen to start in opposite directions."""
    errors = backward = levels[(ms - 10) * window : (ms + 1) * window : 2]
    last = window // 2
    for _ in range(24):
        errors, backward = errors[1:], backward[:-1]
        e, b = errors[:-last], backward[:-last]
        share = 2 * sum(map(mul, e, b)) / (sum(map(mul, e, e)) + sum(map(mul, b, b)))
        pairs = list(zip(errors, backward))
        errors, backward = [x - share * y for x, y in pairs], [y - share * x for x, y in pairs]
    return max(map(abs, errors[-last:])) > 3 * max(map(abs, errors[:-last]))


def check(voyage):
    samples, score = program.play_and_draw(voyage)
    tiles = [score.moment(tile) for tile in score.all("gold")]
    listed = [seconds(line.split()[0]) for line in program.listing(voyage) if "|" in line]
    assert tiles == listed and len(tiles) > 200, (len(tiles), len(listed))
    assert len(samples) / 2 / program.RATE == len(score.columns()) / 8, "the sound and the score differ in length"

    moments = {round(1000 * time) for time in tiles}
    columns = {round(1000 * time) for time in score.columns() if time > 0}
    for channel in (0, 1):
        levels = list(samples[channel::2])
        onsets = corners(levels) | {ms for ms in columns if starts_a_note(levels, ms)}
        assert onsets == moments, ("unseen", onsets - moments, "unheard", moments - onsets)


check(program.NIGHT_BOAT)
check(program.TWO_PORTS)
