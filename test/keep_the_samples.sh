#!/bin/sh
# The samples keep their lists and their lengths for good. Their sounds and scores only change when a
# ticket says that they may.
set -eu

for name in night-boat two-ports; do
  voyage="$(dirname "$0")/../voyages/$name.txt"
  "$PROGRAM" "$voyage" > "$name.list"
  "$PROGRAM" "$voyage" --wav "$name.wav" --svg "$name.svg"
  cksum "$name.list" "$name.wav" "$name.svg" >> sums
done

diff - sums << END
2079819752 7994 night-boat.list
176127337 28320044 night-boat.wav
1542242928 1042523 night-boat.svg
3172056505 13623 two-ports.list
3935697798 42192044 two-ports.wav
3538731108 1162805 two-ports.svg
END
