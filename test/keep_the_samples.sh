#!/bin/sh
# Neither sample has an end line, so each makes what it did before that existed.
set -eu

for name in night-boat two-ports; do
  voyage="$(dirname "$0")/../voyages/$name.txt"
  "$PROGRAM" "$voyage" > "$name.list"
  "$PROGRAM" "$voyage" --wav "$name.wav" --svg "$name.svg"
  cksum "$name.list" "$name.wav" "$name.svg" >> sums
done

diff - sums << END
2079819752 7994 night-boat.list
3705637562 28320044 night-boat.wav
684276806 1042450 night-boat.svg
3172056505 13623 two-ports.list
1729871441 42192044 two-ports.wav
2420469284 1162734 two-ports.svg
END
