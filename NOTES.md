# Notes

## Open questions about the spec
- Does a required guest "need" an unchosen photo (rule 18) if a favorite that was left out shows them too? The ticket speaks of the album's other photos, so a guest needs any photo that's their only one in the album, and it keeps its place.

## Rules that must always hold
1. A photo that one of us vetoed is never in our album, not even as an alternate or on the cover.
2. Nobody is told who vetoed a photo, and nobody but me sees or changes my marks.
3. The album never has more pages than I set, counting the blank ones between chapters.
4. The album never has two photos from one group of near duplicates, counting the cover. The cover may be the very photo that's on a page.
5. I'm told of every required guest and every must-have that was left out, and of nothing that wasn't.
6. The album runs in the order that the photos were taken.
7. Only our wedding's people see anything of it, and once it's closed its album never changes.
8. A photo is left out only if it's vetoed or can't go in, and a must-have gives way only to a veto or to other must-haves.
9. In a wedding without chapters, where the two of us have more must-haves than fit, all landscapes, with none vetoed or sharing a group, our numbers in the album differ by one at most, unless whoever has fewer has all of theirs. Nobody's favorites change that.
10. No photo leaves my list unless I said that it may, and the reply tells me nothing of anyone's marks.
11. With a studio key set, nobody creates a wedding without it. The key is never in a reply, a log or the stored data.
12. No spread mixes two chapters, and no chapter has more spreads than I allowed.
13. I'm told of every chapter that fell short of its minimum, and of no other.
14. The cover is only ever a listed photo that I chose for it.
15. Choosing a cover never changes which photos are on the pages.
16. My required guests change only when I send new ones.
17. A full chapter never costs a required guest in another that has room and shares no guest or group with it.
18. A photo that nobody chose, and that no required guest or chapter's minimum needs, never keeps out a favorite that would fit in its place.

## Other rules
- Photo ids, people's names, groups and chapters' titles have up to 100 characters, and are compared exactly as they're spelled. A photo shows up to 1,000 people.
- Times need an offset, and are sent back in UTC. Photos taken at the same time go in order of id.
- A person has one mark on a photo. A must-have also counts as that partner's favorite, and a photo that both must have counts for both.
- A mark belongs to a photo's id. It stays while that id is off the list, so listing it again doesn't shed a veto, but a photo under a new id starts with no marks. A must-have that's off the list is reported as left out.
- A list gets `would_drop_photos` only if nothing else is wrong with the request. The id that it names is the first by character code, so `10` is before `9`, and `B` before `a`.
- Only a listed photo can be marked, and a person has at most 10,000 marks.
- The "people least represented" are the voters with the fewest of their choices in the album. The people in the photos only break ties.
- A veto beats the other partner's must-have, and a required guest's only photo. The photographer is told what was left out, but not why, since that could point at a partner.
- A veto or a favorite doesn't cover the photo's near duplicates.
- The service never says that a photo was vetoed, but someone who misses it may guess. A partner who guesses knows who did it, and so does anyone if only one partner has joined.
- The family sees a chapter's title only on its spreads, so they aren't told of one that got no photo.
- Only the photographer sees the alternates, since a gap among them hints at a veto.
- A page holds one landscape photo, or two portraits that follow each other in time, in one chapter.
- A chapter with a null `min_photos` or `max_spreads` gets 400, and so does one with a `photo_count`. So a reply can't be sent back as it is.
- A chapter whose `min_photos` is 0 still takes spare pages, and is never reported. One with no listed photos is reported like any other.
- If a choice between near-duplicate must-haves takes less room, that room goes first to any must-have that was left out.
- Spare pages are filled with photos that nobody marked. If photos run out, the album is shorter, and its last right-hand page may be blank.
- Each alternate is safe as a single swap, though it may cost a required guest or a must-have, or be a near duplicate of the cover. Two swaps together may repeat a photo or a group.
- A choice for the cover is passed over if it's a near duplicate of a photo on the pages, even one that nobody marked, since the pages may not change (rule 15).
- The cover counts for nothing in the picking, so the alternates may include its near duplicates. Swapping one in calls for another cover.
- A vetoed photo is accepted as a choice for the cover, since a refusal would give the veto away, and is passed over at closing. The photographer isn't told why, though she can work out that it was vetoed if it's listed and has no near duplicate on the pages.
- Choices for the cover get `unknown_photo` only if nothing else is wrong with the request. An id that's blank or has over 100 characters gets 400. A choice that has left the list can't be sent again.
- A must-have that's only on the cover is reported as left out.
- A wedding has at most two partners, counting open invitations, and nobody has two parts in one wedding.
- An invitation doesn't expire, and works for whoever has its code. So the photographer is trusted to pass it on. If the wrong person takes a partner's, she has to start a new wedding.
- The photographer is told who has joined, but not who has marked anything, though the server's log shows it. She may close without waiting for anyone.
- A mark that's accepted during closing counts. Once one is, further edits get 409 `closing` until the album is saved, or for 30 seconds if the closing fails.
- After closing, the details, photos and marks can't be changed, and closing again returns the same album. People may still join, to see it.
- A removed relative's favorites no longer count. A partner who deletes their account leaves their vetoes and must-haves in force, and their favorites go. A photographer's weddings are deleted with her account.
- The photographer may invite anyone to a departed partner's seat. The old vetoes and must-haves still count, and nobody can clear them, even that partner under a new account.
- Once that seat is refilled, the old must-haves count as a third partner's, and can tip the equal numbers of rule 9. If Ann deletes her account, joins again and marks the same must-haves, six pages go four to her and two to Bo.
- A missing or wrong studio key gets 403 even if the body is invalid, or the request repeats an idempotency key. A header that's sent twice counts as missing. HTTP strips spaces from a header's ends, so a key that has any there never matches.
- Anyone may sign up, and there's no quota in bytes. Weddings that were created before the key was set carry on, whoever created them.
