# Reviews

Each says what was true when it was written. Since then, both bugs have been fixed, and so have the first
four of the second look's points for the owner. The first look's question about `end` is settled.

## 2027-01-07, after the `end` line

### Bug: in a hard swing, a gold tile is drawn between the wrong two ribbons

    deck Ana C4~80 | Bia E4~250 | Caio G4~250 | Davi C5~250
    0:04 roll >>>>>
    0:07 roll <<<<
    0:07 wake <<<<<
    0:10 roll >>>

Save it with `--svg`, and look at 0:14.000, where the list has `Bia E4 | Caio G4` and `Caio G4 | Davi C5`.

- **Right answer:** the first tile lies where Bia's ribbon meets Caio's. SPEC.md puts a gold tile at
  every touch, and README.md has each one "between the ribbons that have its sleepers' names".
- **What it did:** both tiles lie between Caio and Davi. On the page, Bia's ribbon covers y 623.5 to
  648 in that column, Caio's 647 to 670, and their tile 666 to 688. So it's on the far side of Caio, and
  18 pixels from Bia. Their touch has no gold, and Caio and Davi seem to bump twice. It looks that way
  in Chromium too. The list and the tile's pop-up are right.
- **How often:** rarely, and I searched for this case. One of 1,000 random voyages had a tile whose
  middle wasn't between its two ribbons. Two lines can do it, by 5 pixels at 0:15.750:
  `deck C4~250 | D4~140 | E4~140 | G4~160 | A4~250` with `0:03 wake <<<<<` and `0:12 log <<<<<`.

### For the owner to decide

These are gaps that README.md or NOTES.md names, or that you could have wanted.

1. **A film can get more sound than it asked for, with exit code 0.** This is NOTES.md's open question.
   The night boat with `end 3:00` and `2:50 barge >>>` lasts 4:10.125, and only standard error and the
   list say so. It happens on a still deck too, with the same "needs longer to settle":
   `3:00 leave 1` gives 3:00.125, and `2:50 barge >` after both of two sleepers have left gives 3:38.625.
2. **A bump can nearly silence its own note in one ear.** Play `deck C4~70 gong | G4~200 | C5~160 gong`
   with `0:06 roll <<<<<`. In the beat at 0:12.000, the left channel's C5 is 0.26 of what it is with no
   bump, and the right's is 3.2 times. NOTES.md says that a bump "adds to whatever is sounding". With
   both ears together, the whole sound was louder at all of the 661 doubtful notes that I compared. Two
   of the notes themselves dipped, by up to a tenth, each in a chord with a note a semitone away.
3. **The usual engine isn't at the lowest sleeper's pitch.** README.md says that it "drones on the deck
   line's lowest note", but `deck C4~100` makes the same WAV as with `engine C2`, and not `engine C4`.
   Neither README.md nor NOTES.md says that the octave changes.
4. **The heading rounds down,** so `end 0:59.9` shows 0:59 for a piece of 0:59.875.
5. **Ctrl-C during a save leaves a hidden `.saving~` file** beside the output. The old output survives.

### What I tried, and found sound

- `end` at 0:00, at 359:59.999, at the edge of rounding, at the night boat's earliest, and miswritten.
  The night boat with `end 3:00` has 8,640,000 samples and six panels. 600 new random voyages, half with
  an `end`, match the project's model.
- Markup, joiners, controls and the notation's own words in names and titles, huge place numbers, CR LF,
  a byte-order mark, an empty voyage, one cut short, one given twice, and the list piped back in.
- Outputs through links and pipes, onto folders and under odd names. The voyage was never written over.
- Size: 300 sleepers listed for six hours (0.1 s, 439 MB), a six-hour score with 40,000 boardings and
  leavings (0.4 s), and 90 minutes of sound (14 s). The slowest settling that I provoked took 8:35.
- Touches between beats, which README.md says aren't seen. By interpolating, I estimate one for every
  700 bumps on a deck of two, each less than a pixel deep.

I measured the sound, but couldn't listen to it.

## 2027-01-07, a second look, where the first didn't go

### Bug: in the bass, a bump can silence one of its own two notes, in both ears

    deck D2~60 | E2~150 gong | F2~290
    0:03 log >>>>

Save it with `--wav`. The list has `0:27.125  E2 | F2`, and no other bump from 0:25.750 to 0:31.625.

- **Right answer:** F2 rings at 0:27.125, louder than it would have without the bump. SPEC.md says that
  "both their notes ring out", as does NOTES.md's rule 2. NOTES.md also says that a bump "adds to
  whatever is sounding, even where its notes meet another sleeper's".
- **What it did:** the bump stops the F2 that was ringing, and it stays stopped until its next bump. E2
  rings, and the whole sound is a little louder. These are F2's amplitudes in the WAV's own units, at
  87.31 Hz, each through a Hann window of two seconds, which tells it from E2:

  | F2 | Left | Right |
  |-|-|-|
  | Before 0:27.125 | 1814 | 4457 |
  | After it | 85 | 210 |
  | After it, with no bump | 1092 | 2674 |

  For the last row, add `end 1:00` and have all three leave at 0:27.125. Up to that moment, the two
  files have the same samples. So this isn't the wavering that NOTES.md allows to close notes.
- **Two more:** `deck B1~200 | C2~160 | E2~120 gong` with `0:03 log >>>` cuts C2 to 0.04 of what it would
  have been at 0:25.250, in a bump with E2. `deck B1~100 gong | C2~70` with `0:03 log >>>>>` cuts it to
  0.14 at 0:23.750.
- **How often:** I searched for these, and each has two sleepers a semitone apart below C3. README.md
  says that single notes are only tested from C3 up. In 1,155 bumps of random bass decks, I measured four
  dips, the worst to 0.76. I also calculated the first 30 seconds of decks whose two to five notes lie
  within a fifth. A note was halved on 11% of those around C1, 2% around C2, and none around C3 or C4.

### For the owner to decide

1. **A browser shrinks the whole score into its window, so a long one can't be read.** In Chromium at
   1920 by 1080, the lettering is 5 pixels high for the night boat, and 3 for the two ports. With
   `end 20:00`, the night boat is a strip 84 pixels wide that doesn't scroll, and only 54 of its 261 gold
   tiles have a pixel to point at. At 500% zoom, its lettering is still 3 pixels. Changing this would
   change every score's bytes, against NOTES.md's rules 9 and 11.
2. **A slip on the command line can write over another voyage, with exit code 0.** With just the two
   samples there, `tmp/main --svg voyages/*.txt` replaces night-boat.txt with the two ports' score.
   NOTES.md says that an output is replaced, and only the voyage that's being read is protected.
   A pipe hides even that one, so `cat v.txt | tmp/main /dev/stdin --svg v.txt` replaces v.txt.
3. **A forgotten `|` after an empty place renumbers the deck, with no warning.** In
   `deck Ana C4~100 | - Bia E4~140 | Caio G4~120`, the dash becomes part of Bia's name, and `0:30 leave 3`
   puts Caio ashore in place of Bia. A forgotten `|` between two sleepers is refused.
4. **A leaver's last tile can overlap a neighbor's ribbon, with no gold.** `deck Ana C4~250 | Bia E4~250`
   with `0:01 log >>>>>` and `0:08 leave 2` overlaps by 7 pixels at 0:08, which looks like a touch. The
   list rightly has no bump there. 13 of 3,000 random voyages had such an overlap, and neither sample.
5. **A big deck all but loses its engine,** since the loudest moment sets the volume. In one hard peal
   each, the engine was 26 dB under the peal with 12 sleepers, 33 dB with 50, and 43 dB with 200.

### What I tried, and found sound

- Each of the night boat's 261 bumps, in the WAV, against the same voyage stopped just before it. The
  whole sound and both notes were always louder. Pointing at a gold tile in Chromium finds its pop-up.
- Slips of the pen: no-break and zero-width spaces, `♯`, a long dash, `1:05:30`, `0:01,5`, two lines run
  together, and a trailing `|`. Each is refused with its line. UTF-16 and Latin-1 are refused too.
- A save that hits a size limit or is killed, two runs saving one file at once, a full or closed standard
  output, and a name of 255 bytes. None went wrong without saying so. The next save of that name clears
  away a `.saving~` file.
- A piece too long for a WAV file is refused in a second, and the old file stays. 300 newcomers in one
  beat take under 0.1 s. Four minutes of sound from 200 sleepers and 7,128 bumps take 38 s.

Like the first reviewer, I measured the sound, but couldn't listen to it.
