# Hammock Music from Manaus

This command makes music from a river ferry's passenger list. You write a *voyage*, which says who
hangs a hammock where and when the river rocks the boat. The hammocks swing, and whenever two neighbors
bump, both their notes ring. You get the sound as a WAV file, and its score as an SVG mosaic with a gold
tile at every touch.

## Playing a voyage

Run these from the project's top folder. They build the command, and play a sample in which a dozen
sleepers meet a barge.

    stet build
    tmp/main voyages/night-boat.txt --wav tmp/night-boat.wav --svg tmp/night-boat.svg

Open the sound in any player, and the score in a browser. A second sample, `voyages/two-ports.txt`,
calls at two ports and changes its harmony at each.

You can give `--wav`, `--svg` or both. With neither, the command lists each bump's time and sleepers,
and who boards, leaves or misses the boat. Here a log knocks one sleeper into another:

    printf 'deck Ana C4~100 | Bia E4~140\n0:01 log >>\n' > tmp/pair.txt
    tmp/main tmp/pair.txt

That prints:

    0:01.250  Ana C4 | Bia E4
    0:04.125  Ana C4 | Bia E4
    0:07.125  Ana C4 | Bia E4
    0:10.125  Ana C4 | Bia E4
    0:13.250  Ana C4 | Bia E4
    0:16.500  Ana C4 | Bia E4

The command exits with 1 for a mistake in the voyage, 2 for a wrong command line or a voyage that it
can't read, and 3 if it can't write.

An output only replaces a file that's empty, or that begins with `RIFF` for the sound or `<svg` for the
score. The command refuses any other, even through a link: it names the file, saves neither output and
exits with 2.

## The notation

    title  Three in the Dark
    engine D2
    deck   Dona Iara D3~220 gong | Bento A3~160 | F#4~110 marimba

    0:02    log   >>>   // A comment.
    0:12.5  barge <<<<

The one `deck` line hangs the hammocks from bow to stern, with `|` between them. Each has an
optional name, then `PITCH~ROPE`, then an optional voice. A `-` is an empty place, but the line needs
at least one sleeper. A name can't begin with `-`, here or in a `board` line, but may have one later.

- A pitch is from `A0` to `C8`, with `#` or `b`. Middle C is `C4`.
- A rope is from 10 to 1000 centimeters. 100 swings there and back in about four seconds, and 400 in
  eight. Neighbors whose ropes differ fall out of step, and bump more.
- A voice is `bell`, which is the usual one, `gong` or `marimba`.

`title` and `engine` are optional. Unless you give the engine a pitch, it drones on the deck line's
lowest note, moved into the octave that starts at A1. So `deck C4~100` drones on C2.

Each of the river's lines has a time in minutes and seconds, under six hours, then a cause, and one
to five arrows. More arrows push harder. `>` goes from the bow to the stern, and `<` the other way.
These lines come after the deck line, in any order. The deck moves in beats of an eighth of a second,
so each time goes to the nearest beat, and every bump falls on one. A graze between two beats isn't seen.

| Cause | What it does |
|-|-|
| `log` | Knocks the hammock nearest one end. Its neighbors only get the shove from it. |
| `roll` | Heaves the whole deck at once. |
| `wake` | Sends one wave along the deck. |
| `barge` | Sends 48 seconds of waves along the deck, the long ones first. |

A shove weakens between bumps, so on a long deck it may not reach the far end.

A bump strengthens both its notes at every pitch, taking both ears together over the next two seconds.
Notes and overtones that are close in pitch may still waver against each other, and one ear alone may
dip.

### Saying when it ends

    end 3:00

A piece ends four seconds after the deck has settled, unless it has an `end` line. Like `title` and
`engine`, that may go anywhere, once. Its time is written like the river's, and goes to the nearest
eighth of a second. The sound and the score then last until that moment: the engine drones on, notes
ring on, and the closing fade takes the last four seconds. The list closes with `3:00.000  the end`.

An `end` never cuts the music short. If it comes before the deck has settled from every timed line, or
would bring the fade over a bump, the piece ends as soon after it as it can. The command then says so
on standard error, and `the end` gives the real length. The night boat can end at 2:23.5 or later.

### Boarding and leaving

    deck Ana C4~100 | - | Caio G4~140
    0:40 board 2 Bia E4~120 gong
    1:30 leave 3

Places count from 1 at the bow. `board` takes a place and one sleeper, written as on the deck, and
`leave` takes a place. They go among the river's lines, in any order. It's a mistake to board a taken
place, leave an empty one or name one that the deck doesn't have. That goes by the written times, to
the nearest eighth of a second, with leavings first, so one sleeper can replace another on the spot.

- Neither makes a sound or pushes anybody. A leaver goes at once, and their last note rings out.
- A newcomer starts at rest, but waits while another hammock is touching, over or past where they'd
  hang. If their `leave` comes first, they miss the boat. The list and the score show when they
  really boarded.
- Two with only empty places between them are neighbors with farther to swing. A wave takes as long
  to pass an empty place as a taken one, and a newcomer feels the rest of it.

## Reading the score

Time runs to the right, thirty seconds to a panel, and a column of tiles is an eighth of a second.
Each sleeper is a ribbon, with the bow at the top. A bump sounds at the left edge of its gold tile.
Halfway along its column, that tile lies between its own two ribbons, and touches both.
In a browser, a score of any length has 14-pixel lettering, and you can scroll and zoom it, though one
of several hours is very slow to load. Both samples fit a window that's 1920 pixels wide. Point at a
tile to see its time and its two sleepers.

If a voyage has an empty place, a boarding or a leaving, each panel numbers the places and names
whoever hangs there as it starts. A ribbon runs only while its sleeper is aboard, in a different color
from the one before it. Boardings, leavings and misses are marked below the panel, under the river.

## What's proved, and what's tested

`stet prove` checks the proofs, and `stet test --scripts` runs the tests.

**These are proved** for every deck, whatever the river does:
- Only neighbors who are aboard and touch bump. At the end of each beat, every two who touch have
  exactly one bump, and nobody has passed through a neighbor.
- Left alone, the deck always settles, with nobody left waiting. The piece has all of that settling,
  and the sound, the score and the list are each given the whole piece.
- A piece never stops before its `end`, and has no bump in its last four seconds. With no `end`,
  everyone is still for those seconds.
- Each bump is given one gold tile, where its two hammocks meet, and no two tiles of one beat overlap.
  Ribbons stay inside their panels, panels don't overlap and the page is tall enough for them, and each
  mark for a boarding, a leaving or a miss has its own room. These proofs are about the positions that
  are worked out, and drawing them is only tested.
- The sound has two strikes for each bump. Whose notes they are, when they come and how loud they are
  is only tested.
- Only the two saves can change a file. Neither starts until its output is known not to be the voyage
  being played, and what it holds has been checked. That this check refuses every other voyage is only
  tested, and another program could still change the file between the check and the save.

**These are proved for one step by itself.** That a voyage takes each step on the right beat, and does
nothing else to the hammocks, is only tested.
- A newcomer boards at rest and never onto anybody, and a leaver is no longer aboard or waiting. Neither
  changes anybody else's swing.
- Two whose swings have met bump, and whoever touches nobody swings as if alone. A bump loses none of
  its shove, and two who run into each other trade speeds if neither touches a third.

**Everything else is only tested:**
- The tests cover reading the notation, the river's waves, how fast a rope swings, how soon the deck
  settles, and that a save writes just its output, all or nothing.
- Random voyages are compared with a plain model, and four voyages' outputs are pinned by checksums.
- Scores are read back to check their gold tiles, ribbons and lettering. No test renders the picture.
- Sounds are measured to check that each bump strengthens both its notes at its tile's moment. That
  can't say whether an ear picks a faint bump out of a loud peal.
- A piece is no longer than it needs to be, and the sound, the score and `the end` have one length.

**Every run checks** that no number overflows, no sample clips, and the sound fits in a WAV file. The
proofs are about runs that pass those checks.
