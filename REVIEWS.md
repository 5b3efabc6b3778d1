# Reviews

## 2027-01-08, at d5b88eb

### Bug: required guests are left out, though there's room for them all and pages to spare

**Input.** A wedding has 40 pages, and no voters, chapters or duplicate groups. Each of its 60 required guests is alone in one landscape and one portrait. Send this as its list of photos, and close it:

```python
import json
guests = [f"g{i}" for i in range(1, 61)]
photos = [
    {"id": f"{shape[0]}{i}", "orientation": shape, "people": [f"g{i}"],
     "taken_at": "2027-06-05T%02d:%02d:00Z" % divmod(600 + 2 * i + k, 60)}
    for i in range(1, 61) for k, shape in enumerate(["landscape", "portrait"])]
print(json.dumps({"required_guests": guests, "photos": photos}))
```

**Right answer.** Every guest is in the album. The 60 portraits take 30 pages, which leaves a quarter of the album spare. SPEC.md asks for every important guest. NOTES.md allows a miss where the pages "leave no slack", and README.md where they leave "almost no slack".

**What it did.** It used 30 landscapes and 20 portraits, and left out ten guests, g51 to g60, whom it did report. With 49 pages it still left out g60. When a partner vetoed every landscape, it showed all 60 guests on 30 pages.

Weddings with random times do it too:
- Twenty guests each had one portrait and eight landscapes, so they fit on 10 pages. With 12 pages, three of three weddings lost 1 to 4 guests. With 15, one lost 2.
- It also happens without portraits. Ten table photos showed all 80 guests, among 500 candids of 1 to 8 random guests. With 12 pages, two of three weddings lost 4 guests, and with 13 they lost 1 and 2.

### Gaps for the owner to decide

README.md or NOTES.md allows each of these, so they aren't counted as bugs. Each was seen on the built server. Photos are landscapes unless said, in the order given, and k1 and k2 are near duplicates.

1. **A choice of cover shows that a photo was vetoed.** There are two pages, photos a to f, and the choices f and e. Ann vetoes f, and the cover is e, which only a veto explains. If Bo hasn't joined, the photographer knows that it was Ann.
2. **A vetoed photo's near duplicate takes its place.** There are two pages, and k1, k2, x and y. Ann vetoes k1, and k2 is on page 1, though nobody chose it and x was free.
3. **The choice between two must-haves can cost a required guest, with pages empty.** There are ten pages. Ann must have both k1 (Al and Di) and k2 (Gran), x shows Al and Di, and all three are required. The album is k1 and x, without Gran. k2 and x would show everyone, with as many must-haves.
4. **An unmarked photo on a page can cost the cover.** There are two pages, k1, k2, x and y, and no marks. The only choice is k2. k1 fills page 1, and the cover is null for good. This is the first question in NOTES.md.
5. **A favorite can cost a chapter its minimum,** by winning a tie. There are ten pages. Vows has v1 and k1, which Ann likes, and Party has only k2. The album is v1 and k1, and Party is reported. Likewise, a chapter that wants four photos on two pages gets a liked landscape and two of its four portraits.
6. **An alternate can be a near duplicate of the cover.** There's one page, with a, k1 and k2, and the cover is k2. k1 is offered for a, with no warning. This is the second question in NOTES.md.

You've already accepted that partners' numbers of must-haves may differ with chapters. They came to one and five, where two and four would have fitted.

### What else was tried, with nothing wrong

All of it went through the built server.
- 4,000 random weddings of up to 13 photos, with ties, groups, marks, chapters and covers, against a separate model. The picks, layout, alternates, report and cover agreed, and an exhaustive search never showed more guests beside the same must-haves.
- 33 large weddings, up to the limits. The one with 100 full ballots, a restart and a late veto closed in 4 seconds, and the others in under one.
- Times in the years 0 and 9999, a leap second and nanoseconds. Ids with NUL, quotes, emoji and two spellings of one accent. Malformed choices and marks, and repeated JSON keys.
- The wedding's routes as a partner, a relative, an outsider and nobody. Repeated idempotency keys, a deleted account's name taken again, and a studio key that isn't ASCII.
- 24 races of three closings with both partners' vetoes and new choices of cover, half of them with the server killed. Every accepted veto and choice was followed.
- A second server on the same data, and a data file that was cut in half or emptied. Each refused to start.

## 2027-01-08, again, at a3c09d5

The code is the same, so the bug above is still open.

### Bug: a crowded chapter costs a required guest in another, with 48 of 60 pages empty

**Input.** A wedding has 60 pages and no voters. Vows starts at 14:00Z on 2027-06-05, with no limit, and Party at 18:00Z, with `max_spreads` 5. Send this as its list of photos, and close it:

```python
import json, random
random.seed(0)
def photo(id, hour, people, group=None):
    return {"id": id, "taken_at": f"2027-06-05T{hour}:00:00Z", "orientation": "landscape",
            "people": people, "duplicate_group": group}
crowd = [f"g{i}" for i in range(200)]
photos = [photo("k1", 14, ["Al", "Di"], "k"), photo("k2", 15, ["Gran"], "k"),
          photo("x", 16, ["Al", "Di"])]
photos += [photo(f"p{i}", 19, random.sample(crowd, random.randint(1, 12))) for i in range(3000)]
print(json.dumps({"required_guests": crowd + ["Al", "Di", "Gran"], "photos": photos}))
```

**Right answer.** Vows has k2 and x, which show Gran, Al and Di. SPEC.md asks for every important guest. NOTES.md allows a miss where "a chapter's `max_spreads`" leaves no slack, and I read that as the chapter that the guest needs. It excuses the 85 who are missed in Party. But Vows has no limit, and shares no guest or group with Party.

**What it did.** It used 12 pages, put k1 and x in Vows, and left out Gran, whom it did report. It even offers k2 as k1's alternate, a swap that would cost nobody. Seeds 0 to 9 all do this. With seed 0, it also happens with 200 pages, and **Gran is shown if her name is just moved to the front of `required_guests`.**

A guest who needs two swaps is lost at smaller weddings: five times in five with a crowd of 120 in 1,000 photos of 1 to 6 people. With the crowd above, she's lost even when she's listed ahead of it. Crowds of 100 or fewer, in up to 500 photos, never did it.

### Gaps for the owner to decide

README.md or NOTES.md allows each of these, or is silent, so they aren't counted as bugs. Each was seen on the built server. As above, photos are landscapes unless said, and k1 and k2 are near duplicates.

7. **Renumbering an export puts a vetoed picture in the album, with no warning.** The photos are 1 and 2, and Ann vetoes 1. The photographer adds an earlier picture and exports them as 1, 2 and 3. No id is dropped, so she gets 200. The vetoed picture, now 2, is on page 1, and the new one is kept out.
8. **Sending the list again without `required_guests` clears them.** Gran is required, and there's one page. The photographer adds a photo and sends only `photos`. The reply is 200, the album lacks Gran, and the report is empty.
9. **A group photo that no guest needs can cost a whole chapter.** There are four pages, and guests A to F are required. The chapter Groups has t (A, B, C, D), u (A, B, E) and v (C, D, F), all unmarked. Dance has one photo, which every voter likes. The album is t, u and v, and Dance is reported, though u, v and the dance would show everyone. With three pages and no chapters, t keeps out that favorite too.
10. **One partner can get all of their must-haves, and the other none.** There are ten pages. Ann must have only k1. Bo must have four other photos and k2, which Cy likes. Bo gets all five. Portraits can also split two pages one to three.
11. **A partner who forgets their password can veto nothing more,** once their session ends. No route resets it, and removing them or inviting them again gets 409 if both have joined. The way out is a new wedding, without anyone's marks.
12. **The server's log shows who has marked.** Each `PATCH W/marks` is logged with its wedding and the id that `GET W/people` gives, though not with the marks. If the photographer runs the server and only one partner has marked, she knows whose any veto is.
13. **Alternates come with no warning.** There are two pages, with a (Gran, who's required), x, and Ann's must-have b. x is offered for both slots, and either swap loses something that the report doesn't name.

### What else was tried, with nothing wrong

- Data saved by the builds at c8880f7, 2138d4f and 41c8f3a, upgraded in turn, and from the first two directly. Every reply that was compared stayed the same, old invitations worked, and 72 weddings that were left open closed just as fresh copies did.
- Killing the server just after a partner in 50 weddings deleted her account. Her seats went and her vetoes stayed. A relative who deletes their account still counts in a closing that follows within milliseconds.
- Empty, null and form bodies, odd paths and methods, reused idempotency keys, and a wedding with no photos.
- 600 weddings with bursts of near duplicates and 80 to 400 required guests all closed. In one, whose 30 pages were tight, an alternate would have shown a missing guest at no cost.
- The slowest weddings that I could make, with 10,000 photos of 63 people, 100 full ballots and a guest who needs the search. They closed in 6 to 13 seconds, and in 18 with a late veto. README.md says about 4 and 8, and the route's limit is 20 seconds of CPU time.
