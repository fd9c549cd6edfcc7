# Notes

## Open questions
- **How fine is "that moment"?** The spec doesn't say. The deck moves in beats of an eighth of a
  second, and a beat is one column of tiles. So two bumps of one pair are always far enough apart to
  be heard and seen as two, and every bump falls on that pulse.

## Rules that must always hold
1. Every bump has one gold tile, every gold tile is one bump, and no gold tile hides another.
2. I can hear each bump, with both sleepers' notes, at just the moment where its tile lies.
3. Only neighbors collide. They bump whenever they touch, and nobody swings through anybody.
4. Left alone, the deck always settles back to sleep, and the piece doesn't end before it has.
5. A longer rope swings more slowly, and a bump passes its shove on down the row.
6. A mistake in my voyage is reported with its line, and my voyage is never written over.
