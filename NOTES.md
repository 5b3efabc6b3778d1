# Notes

## Open questions about the spec
- **Who are the "people least represented"?** Taken to be the voters with the fewest of their choices in the album. The people in the photos count too, but only to break ties.
- **What if one partner vetoes the other's must-have, or a required guest's only photo?** The veto wins, and the photographer is told what was left out.
- **Is the photographer told why something was left out?** No. "Vetoed" beside one partner's must-have would point at the other.
- **Does a veto cover the photo's near duplicates?** No. People often veto one frame of a burst so as to get another. A favorite doesn't cover them either.
- **What fits on a page?** One landscape photo, or two portraits that follow each other in time.
- **Who sees the alternates?** Only the photographer, since a gap among them hints at a veto.
- **How far can a veto be hidden?** The service never says that a photo was vetoed, or by whom. But someone who misses their must-have, or any photo in an album with pages to spare, can guess that it was. A partner who guesses that knows who did it, and so does anyone if only one partner has joined.

## Rules that must always hold
1. A photo that one of us vetoed is never in our album, not even as an alternate.
2. Nobody is told who vetoed a photo, and nobody but me sees or changes my marks.
3. The album never has more pages than I set.
4. The album never has two photos from one group of near duplicates.
5. I'm told of every required guest and every must-have that was left out, and of nothing that wasn't.
6. The album runs in the order that the photos were taken.
7. Only our wedding's people see anything of it, and once it's closed its album never changes.
