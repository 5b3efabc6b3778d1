# Notes

## Open questions about the spec
- **Who are the "people least represented"?** Taken to be the voters with the fewest of their choices in the album. The people in the photos count too, but only to break ties.
- **What if one partner vetoes the other's must-have, or a required guest's only photo?** The veto wins, and the photographer is told what was left out.
- **Is the photographer told why something was left out?** No. "Vetoed" beside one partner's must-have would point at the other.
- **Do a partner's must-haves go when they delete their account?** No. If they did, a vetoed must-have in the report could only be the remaining partner's, which would tell the photographer that the one who left had vetoed it.
- **Does a veto cover the photo's near duplicates?** No. People often veto one frame of a burst so as to get another. A favorite doesn't cover them either.
- **What fits on a page?** One landscape photo, or two portraits that follow each other in time.
- **Who sees the alternates?** Only the photographer, since a gap among them hints at a veto.
- **How far can a veto be hidden?** The service never says that a photo was vetoed, or by whom. But someone who misses their must-have, or any photo in an album with pages to spare, can guess that it was. A partner who guesses that knows who did it, and so does anyone if only one partner has joined.
- **Who may take the seat of a partner who deleted their account?** Anyone whom the photographer invites. The old vetoes and must-haves still count, and nobody can clear them, even that partner under a new account. The alternatives are to keep the seat shut, or to drop the old marks when it's filled.

## Rules that must always hold
1. A photo that one of us vetoed is never in our album, not even as an alternate.
2. Nobody is told who vetoed a photo, and nobody but me sees or changes my marks.
3. The album never has more pages than I set.
4. The album never has two photos from one group of near duplicates.
5. I'm told of every required guest and every must-have that was left out, and of nothing that wasn't.
6. The album runs in the order that the photos were taken.
7. Only our wedding's people see anything of it, and once it's closed its album never changes.
8. A photo is left out only if it's vetoed or can't go in, and a must-have gives way only to a veto or to other must-haves.
9. Where the two of us have more must-haves than fit, all landscapes, with none vetoed or sharing a group, our numbers in the album differ by one at most, unless whoever has fewer has all of theirs. Nobody's favorites change that.
10. No photo leaves my list unless I said that it may, and the reply tells me nothing of anyone's marks.
11. With a studio key set, nobody creates a wedding without it. The key is never in a reply, a log or the stored data.

## Other rules
- Photo ids, people's names and groups have up to 100 characters, and are compared exactly as they're spelled. A photo shows up to 1,000 people.
- Times need an offset, and are sent back in UTC. Photos taken at the same time go in order of id.
- A person has one mark on a photo. A must-have also counts as that partner's favorite, and a photo that both must have counts for both.
- A mark belongs to a photo's id. It stays while that id is off the list, so listing it again doesn't shed a veto, but a photo under a new id starts with no marks. A must-have that's off the list is reported as left out.
- A list gets `would_drop_photos` only if nothing else is wrong with the request. The id that it names is the first by character code, so `10` is before `9`, and `B` before `a`.
- Only a listed photo can be marked, and a person has at most 10,000 marks.
- Spare pages are filled with photos that nobody marked. If photos run out, the album is shorter, and its last right-hand page may be blank.
- Each alternate is safe as a single swap, though it may cost a required guest or a must-have. Two swaps together may repeat a photo or a group.
- A wedding has at most two partners, counting open invitations, and nobody has two parts in one wedding.
- An invitation doesn't expire, and works for whoever has its code. So the photographer is trusted to pass it on. If the wrong person takes a partner's, she has to start a new wedding.
- The photographer sees who has joined, but not who has marked anything. She may close without waiting for anyone.
- A mark that's accepted during closing counts. Once one is, further edits get 409 `closing` until the album is saved, or for 30 seconds if the closing fails.
- After closing, the details, photos and marks can't be changed, and closing again returns the same album. People may still join, to see it.
- A removed relative's favorites no longer count. A partner who deletes their account leaves their vetoes and must-haves in force, and their favorites go. A photographer's weddings are deleted with her account.
- A missing or wrong studio key gets 403 even if the body is invalid, or the request repeats an idempotency key. A header that's sent twice counts as missing. HTTP strips spaces from a header's ends, so a key that has any there never matches.
- Anyone may sign up, and there's no quota in bytes. Weddings that were created before the key was set carry on, whoever created them.
