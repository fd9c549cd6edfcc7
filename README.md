# Hammock Music from Manaus

Write down who hangs where on a river ferry and when the boat rolls. You get the music of their
collisions as a WAV file, and its score as an SVG mosaic with a gold tile at every touch.

    stet build
    tmp/main voyages/night-boat.txt --wav tmp/night-boat.wav --svg tmp/night-boat.svg
    tmp/main voyages/night-boat.txt

That plays the sample voyage, in which a dozen sleepers meet a barge. Give `--wav`, `--svg` or both.
With neither, it lists each bump's time and sleepers, and who boards, leaves or misses the boat. It
exits with 1 for a mistake in the voyage, 2 for a wrong command line or a voyage that it can't read,
and 3 if it can't write.

An output only replaces a file that's empty, or that begins with `RIFF` for the sound or `<svg` for the
score. The command refuses any other, even through a link: it names the file, saves neither output and
exits with 2.

A second sample, `voyages/two-ports.txt`, calls at two ports and changes its harmony at each.

## The notation

    title  Three in the Dark
    engine D2
    deck   Dona Iara D3~220 gong | Bento A3~160 | F#4~110 marimba

    0:02    log   >>>   // A comment.
    0:12.5  barge <<<<

The one `deck` line hangs the hammocks from bow to stern, with `|` between them. Each has an
optional name, then `PITCH~ROPE`, then an optional voice. A `-` is an empty place, but the line needs
at least one sleeper. A name can't begin with `-`, here or in a `board` line, but may have one later.

- A pitch is from `A0` to `C8`, with `#` or `b`. Middle C is `C4`.
- A rope is from 10 to 1000 centimeters. 100 swings there and back in about four seconds, and 400 in
  eight. Neighbors whose ropes differ fall out of step, and bump more.
- A voice is `bell`, which is the usual one, `gong` or `marimba`.

`title` and `engine` are optional. Unless you give the engine a pitch, it drones on the deck line's
lowest note, moved into the octave that starts at A1. So `deck C4~100` drones on C2.

Each of the river's lines has a time in minutes and seconds, under six hours, then a cause, and one
to five arrows. More arrows push harder. `>` goes from the bow to the stern, and `<` the other way.
These lines come after the deck line, in any order. The deck moves in beats of an eighth of a second,
so each time goes to the nearest beat, and every bump falls on one.

| Cause | What it does |
|-|-|
| `log` | Knocks the hammock nearest one end. Its neighbors only get the shove from it. |
| `roll` | Heaves the whole deck at once. |
| `wake` | Sends one wave along the deck. |
| `barge` | Sends 48 seconds of waves along the deck, the long ones first. |

A bump strengthens both its notes at every pitch, taking both ears together over the next two seconds.
Notes and overtones that are close in pitch may still waver against each other, and one ear alone may
dip.

### Saying when it ends

    end 3:00

A piece ends four seconds after the deck has settled, unless it has an `end` line. Like `title` and
`engine`, that may go anywhere, once. Its time is written like the river's, and goes to the nearest
eighth of a second. The sound and the score then last until that moment: the engine drones on, notes
ring on, and the closing fade takes the last four seconds. The list closes with `3:00.000  the end`.

An `end` never cuts the music short. If it comes before the deck has settled from every timed line, or
would bring the fade over a bump, the piece ends as soon after it as it can. The command then says so
on standard error, and `the end` gives the real length. The night boat can end at 2:23.5 or later.

### Boarding and leaving

    deck Ana C4~100 | - | Caio G4~140
    0:40 board 2 Bia E4~120 gong
    1:30 leave 3

Places count from 1 at the bow. `board` takes a place and one sleeper, written as on the deck, and
`leave` takes a place. They go among the river's lines, in any order. It's a mistake to board a taken
place, leave an empty one or name one that the deck doesn't have. That goes by the written times, to
the nearest eighth of a second, with leavings first, so one sleeper can replace another on the spot.

- Neither makes a sound or pushes anybody. A leaver goes at once, and their last note rings out.
- A newcomer starts at rest, but waits while another hammock is touching, over or past where they'd
  hang. If their `leave` comes first, they miss the boat. The list and the score show when they
  really boarded.
- Two with only empty places between them are neighbors with farther to swing. A wave takes as long
  to pass an empty place as a taken one, and a newcomer feels the rest of it.

## Reading the score

Time runs to the right, thirty seconds to a panel, and a column of tiles is an eighth of a second.
Each sleeper is a ribbon, with the bow at the top. A bump sounds at the left edge of its gold tile.
Halfway along its column, that tile lies between its own two ribbons, and touches both.
In a browser, a score of any length has 14-pixel lettering, and you can scroll and zoom it, though one
of several hours is very slow to load. Both samples fit a window that's 1920 pixels wide. Point at a
tile to see its time and its two sleepers.

If a voyage has an empty place, a boarding or a leaving, each panel numbers the places and names
whoever hangs there as it starts. A ribbon runs only while its sleeper is aboard, in a different color
from the one before it. Boardings, leavings and misses are marked below the panel, under the river.

## What's proved, and what's tested

**Proved,** for every deck and whatever the river does. The deck moves in beats of an eighth of a
second, and a graze between two beats isn't seen.
- Only neighbors who are aboard and touch bump. At the end of each beat, every two who touch have
  exactly one bump, and nobody has passed through a neighbor.
- Left alone, the deck keeps losing energy until everyone hangs still, and it always gets there, with
  nobody left waiting. The piece has all of that settling, and then only rest. The sound, the score
  and the list are each given the whole piece.
- A piece never stops before its `end`, and has no bump in its last four seconds. With no `end`,
  everyone is still for those four seconds. That a piece is no longer than it needs to be is only
  tested, and so is that the sound, the score and `the end` show its length.
- Each bump is given one gold tile, where its two hammocks meet, and no two tiles of one beat overlap.
  That the ribbons are drawn through those same points is only tested.
- Each ribbon stays inside its panel, no panel covers another, and the page is tall enough for all of
  them. A panel's marks for boardings, leavings and misses each have their own room.
- The sound has two strikes for each bump. Whose notes they are, when, how loud and that they make
  those notes stronger is only tested.
- Only saving the sound and saving the score can change a file, and neither starts until the file
  system has said that its output isn't the voyage being played, and what the file holds has been
  checked. That this check refuses every other voyage, and that each save then writes just its output, is
  only tested. Another program could still change the files between the check and the save.

The score's proofs are about the positions that are worked out. Drawing them as SVG, and how wide words
are, is only tested.

**Proved for one boarding, leaving or swing by itself.** That a voyage takes these steps on the right
beats, lists them there and does nothing else to the hammocks is only tested.
- A newcomer boards at rest and never onto anybody, and a still deck always has room for them. A leaver
  is then neither aboard nor waiting. Neither changes anybody else's position or speed.
- Two whose swings have met by the end of a beat bump, and whoever touches nobody swings as if alone.
- A bump loses none of its shove, and two who run into each other trade speeds if neither touches a
  third. A shove weakens between bumps, so on a long deck it may not reach the far end.

**Only tested:**
- What the SVG shows. Six scores are read back by where things lie on the page. In those, each gold
  tile is at its bump's time by the clock above it, is between the ribbons that have its sleepers'
  names, and has no other shape painted over it. The lettering is on the page and doesn't overlap,
  going by the widths of DejaVu Serif. Each has a size in pixels at which its lettering is at least 12
  high. No test renders the picture.
- That in both samples and 42 hard swings, each gold tile is between its own two ribbons as they're
  drawn and touches both, and that ribbons are unbroken and never overlap.
- Whole voyages with empty places, boardings and leavings. The lists of 400 random ones, 100 with an
  `end`, match a plain model's. So do the ribbons, gold tiles, names, numbers, marks and heading of 41
  scores, in which each ribbon differs in color from the one before it.
- That a voyage keeps its list and its length. The outputs of two voyages and of both samples are
  pinned by their checksums.
- That the WAV, the SVG and `the end` have one length, for eight voyages with an `end`, and that the
  engine and the notes go on until the closing fade.
- That a leaver's note rings out, and a bump rings whoever hangs there then, from their place.
- How it sounds: that a bump rings both notes on its moment, even a faint one or one in a chord, and
  that the bow is on the left. On random decks of three, a bump makes the sound louder than it would
  have been within its own beat, and each of its notes too from C3 up. On random decks of two to five,
  from A0 up, each note is stronger over the next two seconds. Those take both ears together. One test
  finds the strikes in both channels of each sample's WAV, and compares them with the gold tiles in its
  SVG to the millisecond. These are measurements, and can't say whether an ear picks a faint bump out
  of a loud peal.
- That a longer rope swings more slowly, for every length, and that a shove crosses a short deck.
- That settling takes under ten minutes, and that everybody who waited has boarded or missed the boat.
- The river's waves, that they reach the hammocks, and that a line changes no bump before its time.
- Reading the notation, the line that a mistake is reported with, and that a save is all or nothing.

**Checked at run time:** that no number overflows, no sample clips, and the piece fits in a WAV file.
The proofs are about runs that pass those checks.
