# Notes

## Open questions
None.

## Rules that must always hold
1. Every bump has one gold tile, every gold tile is one bump, and no gold tile hides another. Each is
   drawn between its own two ribbons, touching both.
2. I can hear each bump, with both sleepers' notes at any pitch, at just the moment where its tile lies.
3. Only neighbors collide, and two with only empty places between them are neighbors. They bump
   whenever they touch, and nobody boards onto, or swings through, anybody.
4. Left alone, the deck always settles back to sleep with nobody left waiting, and the piece doesn't
   end before it has.
5. A longer rope swings more slowly, and a bump passes its shove on down the row.
6. A mistake in my voyage is reported with its line. No voyage is ever written over, whether or not
   it's the one being played.
7. Nobody is bumped, struck or drawn as a ribbon unless aboard. A bump rings the notes and voices of
   the two who hang there at that moment.
8. No boarding or leaving changes a bump before its time.
9. A voyage that's still legal keeps the list and the length that it has always had. Its sound and score
   only change as far as a ticket needs.
10. The sound and the score are the same length, and the list's `the end` gives that length.

## Other rules
- The deck moves in beats of an eighth of a second, and every bump falls on that pulse.
- Pitches, ropes and times have the limits in README.md. Places, sleepers and lines have none.
- Two who stay pressed together bump on every beat, with a tile each time.
- Collisions are worked out from the bow, so a voyage and its mirror image needn't match.
- A line that can't be read is reported before any mistake about a place. Of those, the first in time
  is reported, even if it's a number that the deck doesn't have.
- Each `board` line is a new sleeper, so somebody who comes back counts again in the heading.
- Whoever leaves at 0:00 counts in the heading, but has no ribbon. Whoever misses the boat has neither.
- A newcomer's ribbon starts at rest. Where a neighbor's would run into a leaver's last tile, all the
  ribbons stay level for that half column, and then catch up.
- Bumps of different pairs in the same beat sound together, as a chord.
- A bump adds to whatever is sounding, even where its notes meet another sleeper's, an overtone or
  the engine. A note is struck harder if that's what it takes to make it stronger.
- A harder bump is louder, but the faintest still rings at nearly half the hardest.
- A line ends with LF or CR LF. Any other line break inside one is a mistake, even in a comment.
- The river's lines may be in any order, and a time goes to the nearest beat. Causes that overlap add
  up, but only to twice the push of the hardest log.
- A later line never changes the bumps before its time. It can change the volume, which is set once
  for the whole piece by its loudest moment.
- The longer nothing pushes and nobody bumps, the faster the deck settles. A wave counts as pushing
  while it passes an empty place too, so that a boarding or a leaving doesn't change that.
- The deck has settled once the river is calm for good, everyone is still, and the beat of the last
  boarding or leaving is over. With no `end`, the piece ends four seconds later, so a voyage with no
  timed lines is four seconds of engine.
- With an `end`, the piece ends at the latest of that time, the moment when the deck has settled, and
  four seconds after the last bump's beat, so that the fade softens no bump. An `end` changes no bump,
  boarding or leaving, and drops no timed line, even one after it. If the piece runs past it, the command
  says so on standard error, and exits with 0.
- A piece of under four seconds starts partway through its fade. One that ends at 0:00 has no samples
  and no panels.
- The heading gives the length in whole seconds, rounded down, with or without an `end`.
- The bow is on the listener's left. Each place, empty or not, has its own position in the stereo.
- The same voyage always makes the same files. An output that's replaced is replaced all or nothing.
- A file that isn't empty and can't be read is refused as an output, since it may be a voyage. So is a
  file behind `/dev/stdout` that holds something else, as after `>> log.txt`.
- The sound is saved before the score. If it's too long for a WAV file, neither is saved. If the score
  can't be saved, the new sound stays.
- One file for both outputs is refused before either is saved. The exception is a link to a file
  that doesn't exist yet, which is refused after the sound is saved.
- A run that's stopped during a save leaves a hidden `.NAME.….saving~` file beside the output.
- A voyage that isn't UTF-8 counts as one that can't be read, so no line is named.
