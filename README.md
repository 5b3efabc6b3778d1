# Family wedding album picks

This is an HTTP service for a wedding photographer who would rather not referee the family's arguments over the album. It merges a couple's and their relatives' private photo choices into one album. The photographer lists the photos, may divide the day into chapters and choose a cover, and invites the family. Everyone marks favorites, and the couple also have vetoes and must-haves. When she closes the wedding, the service picks the photos, lays them out in two-page spreads, lists alternates for each slot, and tells her what it had to leave out.

## Running it

Build the server and start it:

    stet build
    tmp/main

It listens on `HOST` and `PORT` (127.0.0.1:8080), and keeps its data in the folder `DATA` (data/). When you deploy it, set `HOSTS` to the names that it answers to, as in `HOSTS=album.example.com`, and a request for another domain gets 421. `GET /healthz` needs no account, and answers 200 once the server is ready.

**Set `STUDIO_KEY` on any server that others can reach.** Anyone can sign up, so without it a stranger can create weddings until the store is full. With it, `POST /weddings` needs the header `studio-key` with exactly that value, or gets 403 `not_allowed`. No other route needs it. The server doesn't start if it's set to fewer than 16 characters, or is empty.

To make an album on a new server that has no key, run this in a second shell, with curl and jq installed. Pat lists four photos for two pages, Ann vetoes one, and Pat closes the wedding.

```sh
api() {
  curl -s -X "$2" "127.0.0.1:8080$3" -H "Authorization: Bearer $1" -H "Content-Type: application/json" -d "$4"
}
join() { curl -s 127.0.0.1:8080/join -d "name=$1&password=a+long+password" | jq -r .token; }

pat=$(join pat) ann=$(join ann)
wedding=/weddings/$(api $pat POST /weddings '{"title": "Ann and Bo", "page_count": 2}' | jq -r .id)
api $pat PUT $wedding/photos '{"required_guests": ["Gran", "Uncle Al"], "photos": [
  {"id": "kiss-1", "taken_at": "2027-06-05T14:00:00Z", "orientation": "landscape", "duplicate_group": "kiss"},
  {"id": "kiss-2", "taken_at": "2027-06-05T14:00:01Z", "orientation": "landscape", "duplicate_group": "kiss"},
  {"id": "toast", "taken_at": "2027-06-05T18:00:00Z", "orientation": "landscape", "people": ["Gran"]},
  {"id": "cake", "taken_at": "2027-06-05T19:00:00Z", "orientation": "landscape"}]}' > /dev/null

code=$(api $pat POST $wedding/invitations '{"name": "Ann", "role": "partner"}' | jq -r .code)
api $ann POST /invitations/accept "{\"code\": \"$code\"}" > /dev/null
api $ann PATCH $wedding/marks '{"marks": {"kiss-1": "veto", "kiss-2": "must_have"}}'
api $pat POST $wedding/close | jq -r '
  (.spreads[] | .left, .right | .number as $page | .slots[]?
    | "Page \($page): \(.photo.id), with alternates \(.alternates)"),
  "Left out: \(.left_out)"'
```

It prints the album, and the report of what it lacks:

```text
Page 1: kiss-2, with alternates []
Page 2: toast, with alternates ["cake"]
Left out: {"required_guests":["Uncle Al"],"must_haves":[]}
```

## Three things to beware of

- **Renumbering an export leaves marks, even vetoes, on the wrong pictures.** A mark belongs to an id. If photos 1 and 2 are sent again as 1, 2 and 3 with a new picture first, no id is dropped, so nothing warns you, and a vetoed picture can go into the album. Keep each picture's id for good.
- **A forgotten password can't be reset.** A partner who forgets theirs can mark nothing more once their session ends, and can't be removed or replaced. The only way out is a new wedding, without anyone's marks.
- **The server's log shows who has marked,** and at which wedding, though not what. If only one partner has marked, whoever reads the log knows whose any veto is.

## Routes

`W` stands for `/weddings/ID`. An error is `{"error", "message"}`, and a wedding that you have no part in gets 404. A write may carry an `idempotency-key` header. Closing ignores it, and is safe to repeat.

| Route | Who | What |
|-|-|-|
| `POST /join`, `POST /login` | Anyone | Takes `{name, password}`, and returns a bearer `token` |
| `POST /logout`, `DELETE /me` | Signed in | Ends the session, or deletes the account, which takes `{password}` after ten minutes |
| `POST /weddings` | Signed in, with the studio key if one is set | Takes `{title, page_count}`, and makes the caller its photographer |
| `GET /weddings`, `GET W` | Its people | The details, the caller's `role`, and `is_closed` |
| `PUT W`, `DELETE W` | Photographer | Replaces the details, or deletes the wedding and all that's in it |
| `PUT W/photos` | Photographer | Replaces the whole list of photos, as above, and names the required guests who are in no photo. Dropping a photo needs `"allow_dropping": true` |
| `GET W/photos` | Its people | The list. Only the photographer sees `required_guests` |
| `PUT W/chapters`, `GET W/chapters` | Photographer | Replaces or lists the `chapters` (see below). Each is sent back with the `photo_count` of its listed photos |
| `PUT W/cover`, `GET W/cover` | Photographer | Replaces or lists her `choices` of cover (see below) |
| `POST W/invitations` | Photographer | Takes `{name, role}`, for a `partner` or a `relative`, and returns a `code` to pass on |
| `POST /invitations/accept` | Signed in | Takes `{code}`, which works once |
| `GET W/people` | Photographer | The `voters` who have joined, and the open `invitations` |
| `DELETE W/invitations/ID`, `DELETE W/voters/ID` | Photographer | Withdraws an invitation, or removes a relative |
| `GET W/marks`, `PATCH W/marks` | Voters | The caller's own marks. Each photo's is `favorite`, `must_have` or `veto`, and null clears it |
| `POST W/close` | Photographer | Makes the album and returns it. This can't be undone |
| `GET W/album` | Its people | `pages_used`, `spreads` and any `cover`. The photographer also gets `alternates` and `left_out` |

A list without `required_guests` keeps the present ones, and its reply names those who are in none of its photos. Sending the field replaces them, `[]` clears them, and null gets 400.

A list that lacks any id of the present one gets 409 `would_drop_photos`, which counts those ids and names the first, and nothing changes. With `"allow_dropping": true` in that request's body, it's taken. The service can't tell that two ids are one picture, so **a renamed photo starts with no marks,** even if it was vetoed.

A photographer may have 100 weddings. Each may have 200 pages, 100 voters, 1,000 required guests, 50 chapters and 10,000 photos, in a list of up to 4 MiB. A wedding that large usually takes a few seconds to close, though some take over ten. It takes twice as long if a mark comes in meanwhile.

A build from before chapters or covers may not open data that this one has saved, so take a backup if you may want to go back.

## Chapters

    {"chapters": [
      {"title": "Vows", "starts_at": "2027-06-05T14:00:00Z", "max_spreads": 3},
      {"title": "Party", "starts_at": "2027-06-05T18:00:00Z", "min_photos": 4}]}

Each chapter has its own `title` of up to 100 characters, and starts later than the one before. `min_photos` is a wish, from 0 to 400, and 1 if absent. `max_spreads` is a limit, from 1 to 100, that binds even must-haves and required guests. An empty list removes the chapters.

A photo belongs to the last chapter that starts at or before its time, or else to the first. Each chapter with photos in the album begins on the left page of a new spread, and each spread has its title as `chapter`. If a chapter ends on a left page, `right` is null. That blank page has a number and counts toward the page count, unless it ends the album, and `pages_used` is the number of the last page with a photo. `left_out.chapters` lists the chapters that fell short of `min_photos`. A wedding without chapters has neither field.

## The cover

    {"choices": ["kiss-2", "toast"]}

The photographer sends up to five different photo ids, best first. One that isn't listed gets 422 `unknown_photo`. An empty list removes her choices, and a new list of photos keeps them.

At closing, the cover is her first choice that's still listed, **isn't vetoed, and isn't a near duplicate of another photo on the pages.** It may be on a page itself. Everyone gets it as the album's `cover`, in the same form as a slot's `photo`. That's null if no choice can be used, and absent if she made none. The cover takes no page, and makes no difference to the pages, the alternates or the report.

## How photos are picked

Vetoed photos are set aside first. Then photos go in one at a time, until no other fits. A photo is worth 1 to someone who has nothing in the album yet, 1/2 to someone who has one photo in it, then 1/3, and so on. The next one in is the one that:

1. is worth most to the partners who must have it, counting only their own must-haves in the album, then
2. is the first to show the most required guests, then
3. is worth most to its chapter, which counts like a person until it has its `min_photos`, and then not at all, then
4. is worth most to the voters who chose it, counting their favorites and must-haves alike, then
5. is worth most to the people in it.

Any ties that remain are scattered through the day. If that would leave out a required guest, a search looks for other photos that show more of them, and keeps the must-haves. Then each guest who's still missing is tried by chains of swaps. Each photo that they find is then traded for the best one by the list above that shows the same guests, given the others.

Where just the same partners must have several near duplicates, the searches may take another of them, if that leaves fewer required guests out and costs no other must-have. Otherwise the list above chooses.

Once the album's other photos show all of a photo's required guests, those guests no longer earn it a place. Unless it's a must-have, it's taken out, and competes for its page by steps 3 to 5. If only one of two such photos can go, it's the one that's worth less. Last, a photo that nobody chose, and that no required guest or chapter's minimum needs, gives way to any favorite that fits in its place.

A page holds one landscape photo, or two portraits that follow each other in one chapter. A slot's alternates are the best three photos of its chapter that could take its place with nothing else moving.

### Where picking falls short

**A required guest can still be missed although some album shows them all,** since the searches can try every album only of a very small wedding. That takes a wedding where very few albums would do: the pages, the spreads of the guest's own chapters or the groups leave little slack, or only one rare mix of group photos shows everyone. Spare pages make it unlikely, but don't rule it out. And where no album shows them all, it may show a few fewer than the best one would. In trials, 80 guests whom ten table photos showed among 500 candids were all found even on ten pages, but 200 guests at 25 tables among 3,000 candids usually lost one or two on 32 pages. Each chapter gets its own share of the work, so a crowded one doesn't use up another's. Every miss is reported.

**A photo that nobody chose can keep out a favorite that shows the same guest.** A required guest needs any photo that's their only one in the album, so it stays, even if a favorite that was left out shows them too.

**A favorite can cost a chapter its minimum,** by winning a tie and taking the group or the page that the chapter needed.

**One partner can get all of their must-haves, and the other none,** as when Ann's only one is a near duplicate of one of Bo's that a relative likes. Portraits, which share a page, can also make their numbers uneven.

## What's proved, and what's tested

It's proved, for every wedding, that the saved album has no vetoed photo, no two near duplicates and no more pages than you set. Its photos are in order of time, and its report names exactly the required guests and must-haves that were left out. The picker makes the same album whichever partner vetoed a photo, though someone who misses the photo may still guess. That the picks are fair, and that they show as many guests as they can, is only tested on sample weddings. So is the last step at each end: that the service stores what it was sent, and sends the reply that it built.

The rest of this section gives the exact account. The proofs take the store and sign-in on trust, and don't show that a request finishes, or how long it takes.

### Proved of the album

These hold of every album that any route saves, against its wedding's stored page count, photos, chapters, choices of cover, required guests and marks (src/album_promises.stet and src/rules.stet):
- It has only listed photos, and no vetoed one, even as an alternate or on the cover.
- No photo is on a page past the page count, counting blank pages, and no page has more than one photo or two portraits.
- Each chapter begins on the left page of the next spread. No spread mixes two chapters, and no chapter has more than its `max_spreads`.
- No photo is on its pages twice, and no two different photos are from one duplicate group, counting the cover.
- The photos on its pages are in order of time, and then of id.
- A listed photo is left out only if it's vetoed, or adding it would repeat a group, take too many pages or give its chapter too many spreads. A must-have is left out only if it's vetoed, or couldn't go in even beside just the album's other must-haves.
- Each alternate is another listed photo with the same orientation, from the same chapter. Swapping that one in keeps the order, the limits on pages and spreads, and the rule on duplicates among the pages. It may be a near duplicate of the cover.
- Its report lists exactly the required guests and must-haves that its pages lack, and, in order, exactly the chapters that have fewer than their `min_photos`.
- Its cover is the photographer's first choice that's listed, isn't vetoed and has no near duplicate on the pages. It's null if no choice passes, and absent if she made none.

They don't say which photos are chosen for the pages, that a required guest is shown when there's room, or that a slot has any alternates.

The picker's album, with its cover, alternates and report, is the same whichever partner vetoed a photo, given the same must-haves between the two of them and the same marks on the photos that aren't vetoed. It's also the same with or without a voter who has no marks, and choosing a cover changes nothing but the cover (src/album_sameness.stet).

The reply that shows an album has just the saved photos, in order, each on its page and under its chapter's title. It has no empty page, and `pages_used` is the last photo's page. Everyone gets the saved cover, and the photographer alone gets the saved alternates and report (`Viewer.album` in src/access.stet, and src/spreads.stet).

### Proved of who can see and change things

For the eight GETs that src/privacy.stet lists, other people's marks make no difference to the reply or the refusal, except through the saved album. Someone with no part in a wedding gets the same 404 from each of its GETs, whether or not it exists.

No proof stops someone from working out who vetoed a photo. A missing photo or a skipped choice of cover can show that there was a veto. The other partner then knows whose it was, and so does anyone who knows that only one partner has joined.

These hold of every route (src/rules.stet, and `State.list_photos` for the last):
- Only its photographer changes a wedding, its photos, its chapters or its choices of cover, invites people or closes it.
- Nobody joins without using up an invitation to that role.
- A partner stays unless they leave or the wedding is deleted.
- Nobody else changes your marks, except by deleting the wedding or removing you as a relative.
- Once a wedding is closed, its album, details, photos, chapters and choices of cover never change, unless the whole wedding is deleted.
- No photo leaves the list when a new one is saved, unless dropping is allowed.

Four single steps are proved as well. Editing a ballot changes just the marks that were given (`Ballot.apply`), taking away a partner's seat keeps their vetoes (`State.remove_voter`), each chapter's count is of the photos that belong to it (`photo_counts`), and where a studio key is set, just that value is accepted (`Studio.accepts`).

### Checked, but not proved

The compiler checks that only a few listed functions can open a ballot, and that only src/studio.stet can read the studio key. It also checks that no route adds a wedding without a `Creator`, which only src/access.stet can make, and that no album is picked inside a change, where other writers would wait for it.

On every change, the server checks that only partners have vetoes and must-haves, and the limits on weddings and voters. Code that shares nothing with the picker also checks a new album's vetoes, pages, chapters, order, groups and report against the stored rows, and that its cover is a listed choice.

### Only tested

No model covers the whole of picking, so its parts are tested separately, mostly on generated weddings. The rules' numbers are those in NOTES.md.
- Adding photos one at a time by the five steps above, and ranking the alternates, match a slow model on small weddings. That model leaves out the searches, the trades after them, and the photos that are taken out again.
- A small wedding's album shows as many required guests as any other with the same must-haves. Its choice among near-duplicate must-haves shows the most guests, changes only to show more, and costs no partner a must-have.
- Larger weddings are built around an album that shows every guest. They show them all, and give each side of the family its share. Some hide that album among hundreds of other photos, with a quarter of the pages spare.
- A full chapter costs no guest in one that has room (rule 17), and a photo that nobody chose and nothing needs keeps out no favorite (rule 18).
- In a wedding of landscapes without chapters, groups or vetoes, two partners whose must-haves don't all fit get equal numbers of them, give or take one, unless whoever has fewer has all of theirs (rule 9).

The rest is tested through the routes:
- Valid requests are accepted, and invalid ones are refused. The routes go through the four proved steps, each ballot counts once, closing saves what the picker makes of the stored wedding, and each person's JSON matches it.
- Only a request's `allow_dropping` allows dropping, and the refusal counts the ids and names the first. The required guests change only when new ones are sent (rule 16), even when two lists race.
- Joining needs the invitation's code. Only the photographer can read the chapters, the choices of cover and the list of people, or withdraw an invitation.
- The studio key is read from the setting and the header, a wrong one gets 403, and it's in no reply, log or stored data.
- Outsiders learn nothing from a write or from their own list of weddings. Neither the replies to writes nor a partner's deleting their account show who vetoed a photo, even if it's the other's must-have or a required guest's only photo.
- Deleting an account removes all of its seats and weddings, and closing finishes while marks keep coming.
- A veto that races with closing, a crash or a disk fault is either refused or honored. So are chapters and choices of cover that race with closing.
