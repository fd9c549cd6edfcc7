# Notes

## Open questions
None.

## Rules that must always hold
1. Every bump has one gold tile, every gold tile is one bump, and no gold tile hides another. Each is
   drawn between its own two ribbons, touching both.
2. I can hear each bump at just the moment where its tile lies. It rings the notes and voices of the
   two who hang there then, at any pitch.
3. Only neighbors collide, and two with only empty places between them are neighbors. They bump
   whenever they touch, and nobody boards onto, or swings through, anybody.
4. Left alone, the deck always settles back to sleep with nobody left waiting, and the piece doesn't
   end before it has.
5. A longer rope swings more slowly, and a bump passes its shove on down the row.
6. A mistake in my voyage is reported with its line. No voyage is ever written over, whether or not
   it's the one being played.
7. Nobody is bumped, struck or drawn as a ribbon unless aboard.
8. No line changes a bump before its time, whether it rocks the boat, boards or leaves.
9. The sound and the score are the same length, and the list's `the end` gives that length.

## Other rules
These are the ones that neither SPEC.md nor README.md gives.

### Reading a voyage
- There's no limit on the number of places, sleepers or lines.
- A line ends with LF or CR LF. Any other line break inside one is a mistake, even in a comment.
- A voyage that isn't UTF-8 counts as one that can't be read, so no line is named.
- A line that can't be read is reported before any mistake about a place. Of those, the first in time
  is reported, even if it's a number that the deck doesn't have.

### Swinging and ending
- Causes that overlap add up, but only to twice the push of the hardest log.
- Two who stay pressed together bump on every beat, with a tile each time.
- Collisions are worked out from the bow, so a voyage and its mirror image needn't match.
- The longer nothing pushes and nobody bumps, the faster the deck settles. A wave counts as pushing
  while it passes an empty place too, so that a boarding or a leaving doesn't change that.
- The deck has settled once the river is calm for good, everyone is still, and the beat of the last
  boarding or leaving is over. With no timed lines, that's at 0:00. A piece with an `end` lasts until
  the latest of that moment, the written time, and four seconds after the last bump's beat, and running
  late still exits with 0. An `end` changes no bump, boarding or leaving, even one after it.

### The sound
- Bumps of different pairs in the same beat sound together, as a chord.
- A bump adds to whatever is sounding, even where its notes meet another sleeper's, an overtone or
  the engine. A note is struck harder if that's what it takes to make it stronger.
- A harder bump is louder, but the faintest still rings at nearly half the hardest.
- The volume is set once for the whole piece by its loudest moment, so a later line can change it.
- The bow is on the listener's left. Each place, empty or not, has its own position in the stereo.
- A piece of under four seconds starts partway through its fade. One that ends at 0:00 has no samples,
  and its score has no panels.

### The score
- The heading gives the length in whole seconds, rounded down. It counts everybody who is ever aboard,
  and each `board` line is a new sleeper, so somebody who comes back counts again.
- Whoever leaves at 0:00 counts in the heading, but has no ribbon. Whoever misses the boat has neither.
- A newcomer's ribbon starts at rest. Where a neighbor's would run into a leaver's last tile, all the
  ribbons stay level for that half column, and then catch up.

### Saving
- The same voyage always makes the same files.
- An output is replaced all or nothing. A run that's stopped during a save leaves a hidden
  `.NAME.….saving~` file beside it.
- A file that isn't empty and can't be read is refused as an output, since it may be a voyage. So is a
  file behind `/dev/stdout` that holds something else, as after `>> log.txt`.
- The sound is saved before the score. If it's too long for a WAV file, neither is saved. If the score
  can't be saved, the new sound stays.
- One file for both outputs is refused before either is saved. The exception is a link to a file
  that doesn't exist yet, which is refused after the sound is saved.
