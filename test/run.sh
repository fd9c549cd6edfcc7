#!/bin/sh
# Tries the built program, $PROGRAM, in an empty folder.
set -eu

printf 'deck C4~100 | E4~100\n0:01 log >>\n' > voyage.txt
"$PROGRAM" voyage.txt > bumps
grep -q 'C4 | E4' bumps
"$PROGRAM" --help | grep -q usage

# The same voyage always makes the same files.
"$PROGRAM" voyage.txt --wav a.wav --svg a.svg
"$PROGRAM" voyage.txt --wav b.wav --svg b.svg
cmp a.wav b.wav
cmp a.svg b.svg

# Either output can be a pipe.
"$PROGRAM" voyage.txt --wav /dev/fd/3 --svg c.svg 3>&1 > /dev/null | cmp a.wav
"$PROGRAM" voyage.txt --wav c.wav --svg /dev/fd/3 3>&1 > /dev/null | cmp a.svg

# The last time that a voyage can name.
printf 'deck C4~100 | E4~100\n359:59 log >>\n' > late.txt
"$PROGRAM" late.txt | grep -q '^359:59.250  C4 | E4$'
printf 'deck C4~100 | E4~100\nend 359:59.999\n' > latest.txt
test "$("$PROGRAM" latest.txt)" = '360:00.000  the end'

exits_with() {
  expected=$1
  shift
  code=0
  "$PROGRAM" "$@" 2> complaint || code=$?
  test "$code" -eq "$expected"
}

# The voyage isn't written over through a link, whichever of the two names is the link.
cp voyage.txt original.txt
ln -s voyage.txt soft
ln voyage.txt hard
for option in --wav --svg; do
  exits_with 2 voyage.txt "$option" soft
  exits_with 2 voyage.txt "$option" hard
  exits_with 2 soft "$option" voyage.txt
done
cmp voyage.txt original.txt

# Nor is it written over when a pipe hides where it came from, or when another one is played.
for option in --wav --svg; do
  for name in voyage.txt soft hard; do
    cat voyage.txt | exits_with 2 /dev/stdin "$option" "$name"
    grep -q "$name" complaint
    exits_with 2 original.txt "$option" "$name"
    grep -q "$name" complaint
  done
done
cmp voyage.txt original.txt

# A device and a named pipe are written without being read, and a folder can't be written.
"$PROGRAM" voyage.txt --wav /dev/null
"$PROGRAM" voyage.txt --svg /dev/stdout > printed.svg
cmp a.svg printed.svg
mkfifo pipe
timeout 60 cmp a.svg pipe &
timeout 60 "$PROGRAM" voyage.txt --svg pipe
wait $!
exits_with 3 voyage.txt --svg .

# Only the start of an old sound is read. This one is 100 GB of nothing, and takes no room on the disk.
printf RIFF > huge.wav
truncate -s 100G huge.wav
timeout 60 "$PROGRAM" voyage.txt --wav huge.wav
cmp a.wav huge.wav

# The score isn't written over the sound through a link that only leads somewhere once it's saved.
ln -s new.wav ahead
exits_with 2 voyage.txt --wav new.wav --svg ahead
cmp a.wav new.wav
