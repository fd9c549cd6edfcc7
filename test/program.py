# Runs the built program for the other scripts. Each function takes a voyage's text.
import array
import os
import pathlib
import subprocess
import wave

from score import Score

RATE = 48_000
SAMPLES = pathlib.Path(__file__).resolve().parent.parent / "voyages"
NIGHT_BOAT = (SAMPLES / "night-boat.txt").read_text("utf-8")
TWO_PORTS = (SAMPLES / "two-ports.txt").read_text("utf-8")


def run(voyage, *options):
    pathlib.Path("voyage.txt").write_text(voyage, "utf-8")
    return subprocess.check_output([os.environ["PROGRAM"], "voyage.txt", *options], encoding="utf-8")


def listing(voyage):
    """Gives the lines of its list."""
    return run(voyage).splitlines()


def draw(voyage):
    """Gives its score."""
    run(voyage, "--svg", "a.svg")
    return Score("a.svg")


def play_and_draw(voyage):
    """Gives its sound's samples, left and right by turns, and its score, both from one run."""
    run(voyage, "--wav", "a.wav", "--svg", "a.svg")
    with wave.open("a.wav") as sound:
        samples = array.array("h", sound.readframes(sound.getnframes()))
        assert sound.getframerate() == RATE and sound.getnframes() == len(samples) / 2
    assert os.path.getsize("a.wav") == 44 + 2 * len(samples)
    return samples, Score("a.svg")
