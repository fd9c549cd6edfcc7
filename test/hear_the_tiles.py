#!/usr/bin/env python3
# Plays the sample voyage with the built program, and compares its two files, knowing nothing of the
# code: a note must start in the WAV at each moment that has a gold tile in the SVG, and at no other.
import array
import os
import pathlib
import subprocess
import wave
import xml.etree.ElementTree as xml

SVG = "{http://www.w3.org/2000/svg}"
PIXELS_PER_SECOND = 96
SECONDS_PER_PANEL = 30

voyage = pathlib.Path(__file__).resolve().parent.parent / "voyages" / "night-boat.txt"
command = [os.environ["PROGRAM"], voyage]
subprocess.run(command + ["--wav", "a.wav", "--svg", "a.svg"], check=True)

panels = [g for g in xml.parse("a.svg").iter(SVG + "g") if g.get("class") == "panel"]
tiles = [
    index * SECONDS_PER_PANEL + int(rect.get("x")) / PIXELS_PER_SECOND
    for index, panel in enumerate(panels)
    for rect in panel.iter(SVG + "rect")
    if rect.get("class") == "gold"
]

listed = []
for line in subprocess.check_output(command, encoding="utf-8").splitlines():
    minutes, seconds = line.split()[0].split(":")
    listed.append(60 * int(minutes) + float(seconds))
assert tiles == listed and len(tiles) > 200, (len(tiles), len(listed))

with wave.open("a.wav") as sound:
    rate = sound.getframerate()
    left = array.array("h", sound.readframes(sound.getnframes()))[::2]

# A strike is a sudden corner in the wave. Differencing four times hides the ringing notes.
levels = list(left)
for _ in range(4):
    levels = [now - before for before, now in zip([0] + levels, levels)]

window = rate // 1000
peaks = [max(map(abs, levels[at : at + window])) for at in range(0, len(levels), window)]
onsets = [ms for ms in range(10, len(peaks)) if peaks[ms] > 2 * max(peaks[ms - 10 : ms]) + 20]
moments = sorted({round(1000 * time) for time in tiles})
assert onsets == moments, ("unseen", set(onsets) - set(moments), "unheard", set(moments) - set(onsets))
