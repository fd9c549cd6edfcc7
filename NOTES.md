# Notes

## Open questions
- **How fine is "that moment"?** The spec doesn't say. The deck moves in beats of an eighth of a
  second, and a beat is one column of tiles. So two bumps of one pair are always far enough apart to
  be heard and seen as two, and every bump falls on that pulse.
- **Are limits allowed?** The spec gives none. Pitches are the piano's, ropes are 10 to 1000 cm so
  that a swing can be drawn and still looks like one, and times stop at six hours because a WAV file
  does. There's no limit on sleepers or lines.
- **Is a long touch one bump, or many?** Two who stay pressed together bump on every beat, with a
  tile each time. That's up to three in a row on the sample's deck, and dozens on a crowded one that's
  rolled hard. They could instead ring once, until they've parted.
- **Should the bow and the stern behave alike?** Collisions are worked out from the bow, so a voyage
  and its mirror image make different music. `C4~1000 | C4~10` with `log >>>>>` has 15 bumps, and
  its mirror has 5. Working from both ends would change the bumps of existing voyages.

## Rules that must always hold
1. Every bump has one gold tile, every gold tile is one bump, and no gold tile hides another.
2. I can hear each bump, with both sleepers' notes, at just the moment where its tile lies.
3. Only neighbors collide. They bump whenever they touch, and nobody swings through anybody.
4. Left alone, the deck always settles back to sleep, and the piece doesn't end before it has.
5. A longer rope swings more slowly, and a bump passes its shove on down the row.
6. A mistake in my voyage is reported with its line, and my voyage is never written over.

## Other rules
- Bumps of different pairs in the same beat sound together, as a chord.
- A bump adds to whatever is sounding, even where its notes meet another sleeper's, an overtone or
  the engine. Notes that are close in pitch still waver against each other as they ring.
- A harder bump is louder, but the faintest still rings at nearly half the hardest.
- A line ends with LF or CR LF. Any other line break inside one is a mistake, even in a comment.
- The river's lines may be in any order, and a time goes to the nearest beat. Causes that overlap add
  up, but only to twice the push of the hardest log.
- A later line never changes the bumps before its time. It can change the volume, which is set once
  for the whole piece by its loudest moment.
- The longer nothing pushes and nobody bumps, the faster the deck settles.
- The piece ends four seconds after the river is calm and everyone is still. A voyage with no river
  lines is four seconds of engine.
- The bow is on the listener's left.
- The same voyage always makes the same files. An output that exists is replaced, all or nothing.
- The sound is saved before the score. If it's too long for a WAV file, neither is saved. If the score
  can't be saved, the new sound stays.
- One file for both outputs is refused before either is saved. The exception is a link to a file
  that doesn't exist yet, which is refused after the sound is saved.
- A run that's stopped during a save leaves a hidden `.NAME.….saving~` file beside the output.
- A voyage that isn't UTF-8 counts as one that can't be read, so no line is named.
