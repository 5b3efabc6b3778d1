# Reviews

## 2027-01-08, at d5b88eb

### Bug: required guests are left out, though there's room for them all and pages to spare

**Input.** A wedding has 40 pages, and no voters, chapters or duplicate groups. Each of its 60 required guests is alone in one landscape and one portrait. Send this as its list of photos, and close it:

```python
import json
guests = [f"g{i}" for i in range(1, 61)]
photos = [
    {"id": f"{shape[0]}{i}", "orientation": shape, "people": [f"g{i}"],
     "taken_at": "2027-06-05T%02d:%02d:00Z" % divmod(600 + 2 * i + k, 60)}
    for i in range(1, 61) for k, shape in enumerate(["landscape", "portrait"])]
print(json.dumps({"required_guests": guests, "photos": photos}))
```

**Right answer.** Every guest is in the album. The 60 portraits take 30 pages, which leaves a quarter of the album spare. SPEC.md asks for every important guest. NOTES.md allows a miss where the pages "leave no slack", and README.md where they leave "almost no slack".

**What it did.** It used 30 landscapes and 20 portraits, and left out ten guests, g51 to g60, whom it did report. With 49 pages it still left out g60. When a partner vetoed every landscape, it showed all 60 guests on 30 pages.

Weddings with random times do it too:
- Twenty guests each had one portrait and eight landscapes, so they fit on 10 pages. With 12 pages, three of three weddings lost 1 to 4 guests. With 15, one lost 2.
- It also happens without portraits. Ten table photos showed all 80 guests, among 500 candids of 1 to 8 random guests. With 12 pages, two of three weddings lost 4 guests, and with 13 they lost 1 and 2.

### Gaps for the owner to decide

README.md or NOTES.md allows each of these, so they aren't counted as bugs. Each was seen on the built server. Photos are landscapes unless said, in the order given, and k1 and k2 are near duplicates.

1. **A choice of cover shows that a photo was vetoed.** There are two pages, photos a to f, and the choices f and e. Ann vetoes f, and the cover is e, which only a veto explains. If Bo hasn't joined, the photographer knows that it was Ann.
2. **A vetoed photo's near duplicate takes its place.** There are two pages, and k1, k2, x and y. Ann vetoes k1, and k2 is on page 1, though nobody chose it and x was free.
3. **The choice between two must-haves can cost a required guest, with pages empty.** There are ten pages. Ann must have both k1 (Al and Di) and k2 (Gran), x shows Al and Di, and all three are required. The album is k1 and x, without Gran. k2 and x would show everyone, with as many must-haves.
4. **An unmarked photo on a page can cost the cover.** There are two pages, k1, k2, x and y, and no marks. The only choice is k2. k1 fills page 1, and the cover is null for good. This is the first question in NOTES.md.
5. **A favorite can cost a chapter its minimum,** by winning a tie. There are ten pages. Vows has v1 and k1, which Ann likes, and Party has only k2. The album is v1 and k1, and Party is reported. Likewise, a chapter that wants four photos on two pages gets a liked landscape and two of its four portraits.
6. **An alternate can be a near duplicate of the cover.** There's one page, with a, k1 and k2, and the cover is k2. k1 is offered for a, with no warning. This is the second question in NOTES.md.

You've already accepted that partners' numbers of must-haves may differ with chapters. They came to one and five, where two and four would have fitted.

### What else was tried, with nothing wrong

All of it went through the built server.
- 4,000 random weddings of up to 13 photos, with ties, groups, marks, chapters and covers, against a separate model. The picks, layout, alternates, report and cover agreed, and an exhaustive search never showed more guests beside the same must-haves.
- 33 large weddings, up to the limits. The one with 100 full ballots, a restart and a late veto closed in 4 seconds, and the others in under one.
- Times in the years 0 and 9999, a leap second and nanoseconds. Ids with NUL, quotes, emoji and two spellings of one accent. Malformed choices and marks, and repeated JSON keys.
- The wedding's routes as a partner, a relative, an outsider and nobody. Repeated idempotency keys, a deleted account's name taken again, and a studio key that isn't ASCII.
- 24 races of three closings with both partners' vetoes and new choices of cover, half of them with the server killed. Every accepted veto and choice was followed.
- A second server on the same data, and a data file that was cut in half or emptied. Each refused to start.
