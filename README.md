# Hammock Music from Manaus

Write down who hangs where on a river ferry and when the boat rolls. You get the music of their
collisions as a WAV file, and its score as an SVG mosaic with a gold tile at every touch.

    stet build
    tmp/main voyages/night-boat.txt --wav tmp/night-boat.wav --svg tmp/night-boat.svg
    tmp/main voyages/night-boat.txt

That plays the sample voyage, in which a dozen sleepers meet a barge. Give `--wav`, `--svg` or both.
With neither, it lists each bump's time and sleepers. It exits with 1 for a mistake in the voyage, 2
for a wrong command line or a voyage that it can't read, and 3 if it can't write.

## The notation

    title  Three in the Dark
    engine D2
    deck   Dona Iara D3~220 gong | Bento A3~160 | F#4~110 marimba

    0:02    log   >>>   // A comment.
    0:12.5  barge <<<<

The one `deck` line hangs the hammocks from bow to stern, with `|` between them. Each has an
optional name, then `PITCH~ROPE`, then an optional voice.

- A pitch is from `A0` to `C8`, with `#` or `b`. Middle C is `C4`.
- A rope is from 10 to 1000 centimeters. 100 swings there and back in about four seconds, and 400 in
  eight. Neighbors whose ropes differ fall out of step, and bump more.
- A voice is `bell`, which is the usual one, `gong` or `marimba`.

`title` and `engine` are optional. The engine drones on the lowest sleeper's note unless you give it
a pitch.

Each line below the deck has a time in minutes and seconds, under six hours, then a cause, and one
to five arrows. More arrows push harder. `>` goes from the bow to the stern, and `<` the other way.

| Cause | What it does |
|-|-|
| `log` | Knocks the hammock at one end. Its neighbors only get the shove from it. |
| `roll` | Heaves the whole deck at once. |
| `wake` | Sends one wave along the deck. |
| `barge` | Sends 48 seconds of waves along the deck, the long ones first. |

## Reading the score

Time runs to the right, thirty seconds to a panel, and a column of tiles is an eighth of a second.
Each sleeper is a ribbon, with the bow at the top. A bump sounds at the left edge of its gold tile.
In a browser, point at a tile to see its time and its two sleepers.

## What's proved, and what's tested

**Proved,** for every deck and whatever the river does. Each line also says where its proof stops.
- Only neighbors who touch bump. At the end of each eighth of a second, every two who touch have
  exactly one bump, and nobody has passed through a neighbor. Nothing is looked at in between.
- No collision goes without its bump. In one step of the deck, two whose swings meet are left
  touching, and whoever touches nobody swings as if alone. How fast that swing is, is only tested.
- In one step of the deck, a bump loses none of its shove, and two who run into each other trade
  speeds if neither touches a third. A shove weakens between bumps, so on a long deck it may not
  reach the far end. That it crosses a short deck is only tested.
- Left alone, the deck keeps losing energy until everyone hangs still, and it always gets there. The
  piece has all of that settling, and then four seconds with everyone at rest. The sound, the score
  and the list are each given the whole piece. How long settling takes is only tested.
- Each bump is given one gold tile in its column, between its two ribbons, and no two of a column's
  gold tiles overlap. Each ribbon stays inside its panel, no panel covers another, and the page is
  tall enough for all of them. That's about the positions. Writing them as SVG is only tested.
- The mix makes two strikes for each bump. Whose notes they are, and when, is only tested.
- Only saving the sound and saving the score can change a file, and neither starts until the file
  system has said that its output isn't the voyage. That each then writes just that output is only
  tested. Another program could still swap the files between the check and the save.

**Only tested:**
- What the SVG shows. Six scores are read back by where things lie on the page. Each gold tile is at
  its bump's time by the clock above it, is between the ribbons that have its sleepers' names, and
  has no other shape painted over it. The lettering is on the page and doesn't overlap, going by the
  widths of DejaVu Serif. No test renders the picture.
- How it sounds: that a bump rings both notes on its moment, even a faint one or one in a chord, and
  that the bow is on the left. On drawn decks of three, a bump makes the sound louder than it would
  have been, and each of its notes too, from C3 up. One test finds the strikes in both channels of
  the sample's WAV, and compares them with the gold tiles in its SVG to the millisecond. These are
  measurements, and can't say whether an ear picks a faint bump out of a loud peal.
- That a longer rope swings more slowly, for every length, and that settling takes under ten minutes.
- The river's waves, that they reach the hammocks, and that a line changes no bump before its time.
- Reading the notation, the line that a mistake is reported with, and that a save is all or nothing.

**Checked at run time:** that no number overflows, no sample clips, and the piece fits in a WAV file.
The proofs are about runs that pass those checks.
