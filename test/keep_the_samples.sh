#!/bin/sh
# The samples keep their lists and their lengths for good. Their sounds and scores only change when a
# ticket says that they may.
set -eu

for name in night-boat two-ports; do
  voyage="$(dirname "$0")/../voyages/$name.txt"
  "$PROGRAM" "$voyage" > "$name.list"
  "$PROGRAM" "$voyage" --wav "$name.wav" --svg "$name.svg"
  cksum "$name.list" "$name.wav" "$name.svg" >> sums
done

diff - sums << END
2079819752 7994 night-boat.list
176127337 28320044 night-boat.wav
949646958 1175182 night-boat.svg
3172056505 13623 two-ports.list
3935697798 42192044 two-ports.wav
1535055764 1306246 two-ports.svg
END
