#!/usr/bin/env python3
# Lists random voyages with the built program, and compares each whole list with the plain model's.
import os
import pathlib
import random
import subprocess

import model

dice, misses = random.Random(1), 0
for _ in range(300):
    voyage = model.random_voyage(dice)
    pathlib.Path("voyage.txt").write_text(voyage, "utf-8")
    listed = subprocess.check_output([os.environ["PROGRAM"], "voyage.txt"], encoding="utf-8")
    assert listed.splitlines() == model.listing(model.sail(voyage)[2]), voyage

    # Nobody is left waiting.
    assert listed.count(" boards") + listed.count(" misses") == voyage.count(" board "), voyage
    misses += listed.count(" misses")
assert misses > 50, "the voyages are too calm to make anybody wait"
