#!/bin/sh
# Plays the longest voyage with the built program, $PROGRAM. It needs 4.3 GB of disk for a minute or two.
set -eu

folder=$(mktemp -d)
trap 'rm -r "$folder"' EXIT

grep '^deck' "$(dirname "$0")/../voyages/night-boat.txt" > "$folder/long.txt"
for minute in $(seq 0 20 340); do echo "$minute:00 barge >>>>"; done >> "$folder/long.txt"
echo '359:59 barge <<<<<' >> "$folder/long.txt"

# Every ten seconds, a place changes hands.
for turn in $(seq 0 2159); do
  time="$((turn / 6)):$((turn % 6))0"
  echo "$time leave $((turn % 12 + 1))"
  echo "$time board $((turn % 12 + 1)) D$((turn % 3 + 3))~$((turn % 170 + 80))"
done >> "$folder/long.txt"

"$PROGRAM" "$folder/long.txt" --wav "$folder/long.wav" --svg "$folder/long.svg"
test "$(wc -c < "$folder/long.wav")" -gt $((6 * 3600 * 48000 * 4))
test "$(grep -c "class='gold'" "$folder/long.svg")" -eq "$("$PROGRAM" "$folder/long.txt" | grep -c ' | ')"

# The latest end makes just six hours of sound.
{ cat "$(dirname "$0")/../voyages/night-boat.txt"; echo 'end 359:59.999'; } > "$folder/long.txt"
rm "$folder/long.wav"
"$PROGRAM" "$folder/long.txt" --wav "$folder/long.wav" --svg "$folder/long.svg"
test "$(wc -c < "$folder/long.wav")" -eq $((44 + 6 * 3600 * 48000 * 4))
test "$(grep -c "class='panel'" "$folder/long.svg")" -eq 720
