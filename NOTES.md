# Notes

## Rules that must always hold
1. A photo that one of us vetoed is never in our album, not even as an alternate or on the cover.
2. Nobody is told who vetoed a photo, and nobody but me sees or changes my marks.
3. The album never has more pages than I set, counting the blank ones between chapters.
4. The album never has two photos from one group of near duplicates, counting the cover. The cover may be the very photo that's on a page.
5. I'm told of every required guest and every must-have that was left out, and of nothing that wasn't.
6. The album runs in the order that the photos were taken.
7. Only our wedding's people see anything of it, and once it's closed its album never changes.
8. A photo is left out only if it's vetoed or can't go in, and a must-have gives way only to a veto or to other must-haves.
9. In a wedding without chapters, where the two of us have more must-haves than fit, all landscapes, with none vetoed or sharing a group, our numbers in the album differ by one at most, unless whoever has fewer has all of theirs. Nobody's favorites change that.
10. No photo leaves my list unless I said that it may, and the reply tells me nothing of anyone's marks.
11. With a studio key set, nobody creates a wedding without it. The key is never in a reply, a log or the stored data.
12. No spread mixes two chapters, and no chapter has more spreads than I allowed.
13. I'm told of every chapter that fell short of its minimum, and of no other.
14. The cover is only ever a listed photo that I chose for it.
15. Choosing a cover never changes which photos are on the pages.
16. My required guests change only when I send new ones.
17. A full chapter never costs a required guest in another that has room and shares no guest or group with it.
18. A photo that nobody chose, and that no required guest or chapter's minimum needs, never keeps out a favorite that would fit in its place.

## Other rules
These are the ones that neither SPEC.md nor README.md gives.

**Photos and chapters**
- Photo ids, people's names and groups have 1 to 100 characters, and can't be blank. They and chapters' titles are compared exactly as they're spelled. A photo shows up to 1,000 people.
- Times need an offset, and are sent back in UTC.
- A list gets `would_drop_photos` only if nothing else is wrong with the request. The id that it names is the first by character code, so `10` is before `9`, and `B` before `a`.
- A chapter with a null `min_photos` or `max_spreads` gets 400, and so does one with a `photo_count`. So a reply can't be sent back as it is.
- A chapter whose `min_photos` is 0 still takes spare pages, and is never reported. One with no listed photos is reported like any other.
- The family sees a chapter's title only on its spreads, so they aren't told of one that got no photo.

**Marks**
- A person has one mark on a photo, and at most 10,000 in all. Only a listed photo can be marked, and the mark doesn't extend to its near duplicates.
- A mark stays while its photo is off the list, so listing it again doesn't shed a veto.
- A veto beats the other partner's must-have, and a required guest's only photo.
- The service never says that a photo was vetoed, though someone may guess. So the report gives no reasons, the family gets no alternates, and a vetoed photo is accepted as a choice of cover and then passed over without a word.

**The album**
- A photo that both partners must have counts for both.
- If a choice between near-duplicate must-haves takes less room, that room goes first to any must-have that was left out.
- A must-have that's off the list, or only on the cover, is reported as left out.
- Spare pages are filled with photos that nobody marked. If photos run out, the album is shorter, and its last right-hand page may be blank.
- Each alternate is safe as a single swap, though it may cost a required guest or a must-have, or call for another cover. Two swaps together may repeat a photo or a group.

**The cover**
- Even a photo that nobody marked keeps its page when that costs a choice of cover (rule 15).
- Choices of cover get `unknown_photo` only if nothing else is wrong with the request, so an id that's blank or too long gets 400. A choice that has left the list can't be sent again.

**People**
- A wedding has at most two partners, counting open invitations, and nobody has two parts in one wedding.
- An invitation doesn't expire, and works for whoever has its code. So the photographer is trusted to pass it on. If the wrong person takes a partner's, she has to start a new wedding.
- A removed relative's favorites no longer count. A photographer's weddings are deleted with her account.
- A partner who deletes their account loses their favorites, and the photographer may invite anyone to their seat. Their vetoes and must-haves stay in force, and nobody can clear them, even that partner under a new account. Once the seat is refilled, those must-haves count as a third partner's, which can tip rule 9: if Ann leaves, joins again and marks the same must-haves, six pages go four to her and two to Bo.

**Closing**
- No reply tells the photographer who has marked anything, and she may close without waiting for anyone.
- A mark that's accepted during closing counts. Once one is, further edits get 409 `closing` until the album is saved, or for 30 seconds if the closing fails.
- After closing, marks get 409 `closed`, like any other edit. People may still join, to see the album.

**The studio key**
- A missing or wrong key gets 403 even if the body is invalid, or the request repeats an idempotency key. A header that's sent twice counts as missing. HTTP strips spaces from a header's ends, so a key that has any there never matches.
- With or without a key, there's no quota in bytes.
