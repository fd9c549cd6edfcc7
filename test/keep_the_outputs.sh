#!/bin/sh
# Pins the list, the sound and the score of four voyages by their checksums. A list and a length stay
# for good, and a sound or a score only changes when a ticket says that it may.
set -eu

cp "$(dirname "$0")/../voyages/night-boat.txt" "$(dirname "$0")/../voyages/two-ports.txt" .
printf 'deck C4~100 | E4~100\n0:01 log >>\n' > pair.txt

# A crowded deck, with the shortest and longest ropes and the lowest and highest notes.
printf 'deck A0~1000' > crowd.txt
for rope in $(seq 10 5 500); do printf ' | C8~%s gong' "$rope"; done >> crowd.txt
printf '\n0:00 barge >>>>>\n0:10 roll <<<<<\n' >> crowd.txt

for name in night-boat two-ports pair crowd; do
  "$PROGRAM" "$name.txt" > "$name.list"
  "$PROGRAM" "$name.txt" --wav "$name.wav" --svg "$name.svg"
  cksum "$name.list" "$name.wav" "$name.svg" >> sums
done

# Even in that crowd, each bump has its gold tile.
test "$(grep -c "class='gold'" crowd.svg)" -eq "$(wc -l < crowd.list)"

diff - sums << END
2079819752 7994 night-boat.list
176127337 28320044 night-boat.wav
949646958 1175182 night-boat.svg
3172056505 13623 two-ports.list
3935697798 42192044 two-ports.wav
1535055764 1306246 two-ports.svg
3173109074 108 pair.list
2646343718 7440044 pair.wav
4053255437 148002 pair.svg
1091757820 52038 crowd.list
2706439319 29424044 crowd.wav
1716838970 9410065 crowd.svg
END
