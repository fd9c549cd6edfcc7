#!/usr/bin/env python3
# Lists random voyages with the built program, and compares each whole list with the plain model's.
import random

import model
import program

dice, misses = random.Random(1), 0
voyages = [model.random_voyage(dice) for _ in range(300)]
for voyage in voyages + [model.with_random_end(voyage, dice) for voyage in voyages[:100]]:
    listed = program.run(voyage)
    assert listed.splitlines() == model.listing(voyage), voyage

    # Nobody is left waiting.
    assert listed.count(" boards") + listed.count(" misses") == voyage.count(" board "), voyage
    misses += listed.count(" misses")
assert misses > 70, "the voyages are too calm to make anybody wait"
