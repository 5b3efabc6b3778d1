// These tests break each rule in `State.rules` on purpose. The routes never do, so nothing else
// would notice if a rule were weakened or removed.

import ./album { Slot }
import ./ballot { Mark }
import ./catalog { Names, Photo }
import ./samples { chapter_from, photo, Sketch }

fn wedding_by(photographer: Str) -> Wedding {
  Wedding { photographer, title: "Ann and Bo", page_count: 2 }
}

// Pat photographs the wedding "w" of Ann and Bo, and Cy is their relative.
fn open_wedding() -> State {
  var state = State {}
  state.weddings.put("w", wedding_by("pat"))
  for name in ["ann", "bo"] {
    state.voters.put(("w", name), Voter { name, role: :partner })
  }

  state.voters.put(("w", "cy"), Voter { name: "cy", role: :relative })
  state
}

// Returns the name or message of the rule that stops `user_id` from making this edit, if any.
fn State.refusal(self, user_id: Str, make_edit: fn(edit State)) -> Text? {
  var after = copy self, tx = saved_state.fake_tx(user_id, Moment.epoch())
  make_edit(edit after)
  saved_state.run_rules(self, after, edit tx)
  tx.broken_rule.map(rule => "{rule.text()}")
}

test "only its photographer changes a wedding" {
  (state, rule) = (open_wedding(), "only its photographer manages a wedding")
  expect state.refusal("pat", it => it.weddings.remove("w")) is none
  expect state.refusal("eve", it => it.weddings.remove("w")) == rule
  expect state.refusal("eve", it => it.weddings.put("w", wedding_by("eve"))) == rule
  expect state.refusal("eve", it => it.weddings.put("new", wedding_by("pat"))) == rule
}

fn add_weddings(edit state: State, count: Int) {
  for i in 0..count { state.weddings.put("{i}", wedding_by("pat")) }
}

test "a photographer has at most 100 weddings" {
  expect State {}.refusal("pat", it => add_weddings(edit it, 100)) is none
  expect State {}.refusal("pat", it => add_weddings(edit it, 101))
    == "You have 100 weddings. Delete one first."
}

test "a removed photographer's weddings are deleted, and nobody else's are" {
  var state = open_wedding(), tx = saved_state.fake_tx("pat", Moment.epoch())
  add_weddings(edit state, 3)
  state.weddings.put("other", wedding_by("eve"))
  while state.remove_next_part(edit tx, "pat") {}
  expect state.weddings.all().keys() == ["other"]
}

fn list_no_photos(edit state: State) {
  state.catalogs.put("w", Private("w", Frozen.of(Catalog { photos: [] })))
}

test "only its photographer lists a wedding's photos" {
  expect open_wedding().refusal("pat", it => list_no_photos(edit it)) is none
  expect open_wedding().refusal("eve", it => list_no_photos(edit it))
    == "only its photographer manages a wedding"
}

fn set_chapters(edit state: State, chapters: Chapters) {
  state.chapters.put("w", Private("w", chapters))
}

test "only its photographer sets a wedding's chapters" {
  expect open_wedding().refusal("pat", it => set_chapters(edit it, [chapter_from(0)])) is none
  expect open_wedding().refusal("ann", it => set_chapters(edit it, [chapter_from(0)]))
    == "only its photographer manages a wedding"
}

fn choose_cover(edit state: State, choices: CoverChoices) {
  state.cover_choices.put("w", Private("w", choices))
}

test "only its photographer chooses a wedding's cover" {
  expect open_wedding().refusal("pat", it => choose_cover(edit it, ["kiss"])) is none
  expect open_wedding().refusal("ann", it => choose_cover(edit it, ["kiss"]))
    == "only its photographer manages a wedding"
}

fn invite(edit state: State, id: Str, role: VoterRole) {
  state.invitations.put(("w", id), Invitation { voter: Voter { name: "Di", role }, code_hash: id })
}

test "only its photographer invites people to a wedding" {
  expect open_wedding().refusal("pat", it => invite(edit it, "i", :relative)) is none
  expect open_wedding().refusal("ann", it => invite(edit it, "i", :relative))
    == "only its photographer manages a wedding"
}

fn join(edit state: State, role: VoterRole, invitation_id: Str) {
  state.invitations.remove(("w", invitation_id))
  state.voters.put(("w", "di"), Voter { name: "Di", role })
}

test "joining uses up an invitation to that role" {
  var state = open_wedding()
  invite(edit state, "i", :relative)
  rule = "joining uses up an invitation to that role"
  expect state.refusal("di", it => join(edit it, :relative, "i")) is none
  expect state.refusal("di", it => join(edit it, :partner, "i")) == rule
  expect state.refusal("di", it => join(edit it, :relative, "another")) == rule
  expect state.refusal("pat", it => join(edit it, :relative, "i")) == rule
}

test "a partner stays unless they leave, and only the photographer removes a relative" {
  (state, rule) = (open_wedding(), "only a relative can be removed, by the photographer")
  expect state.refusal("pat", it => it.remove_voter("w", "cy")) is none
  expect state.refusal("ann", it => it.remove_voter("w", "ann")) is none
  expect state.refusal("pat", it => it.remove_wedding("w")) is none
  expect state.refusal("pat", it => it.remove_voter("w", "ann")) == rule
  expect state.refusal("ann", it => it.remove_voter("w", "cy")) == rule
}

fn mark(edit state: State, voter: Str, marks: [(PhotoId, Mark)]) {
  state.ballots.put(("w", voter), Private(voter, Ballot { marks: Frozen.of(Map.of_pairs(marks)) }))
}

test "only its voter changes a ballot, unless it goes with a wedding or a relative" {
  var state = open_wedding()
  mark(edit state, "ann", [("kiss", :veto)])
  mark(edit state, "cy", [("kiss", :favorite)])
  rule = "only its voter changes a ballot"
  expect state.refusal("ann", it => mark(edit it, "ann", [])) is none
  expect state.refusal("pat", it => it.remove_voter("w", "cy")) is none
  expect state.refusal("pat", it => it.remove_wedding("w")) is none
  expect state.refusal("bo", it => mark(edit it, "ann", [])) == rule
  expect state.refusal("pat", it => it.ballots.remove(("w", each("ann", "cy")))) == rule
  expect state.refusal("pat", it => mark(edit it, "pat", [])) == rule
  expect state.refusal("ann", it => it.ballots.put(("w", "ann"), Private("bo", Ballot {}))) == rule
}

test "only the couple have vetoes and must-haves" {
  marks: List<(PhotoId, Mark)> = [("kiss", each(Mark.veto, Mark.must_have))]
  expect open_wedding().refusal("ann", it => mark(edit it, "ann", marks)) is none
  expect open_wedding().refusal("cy", it => mark(edit it, "cy", marks))
    == "only the couple have vetoes and must-haves"
}

test "a partner who deletes their account leaves only their vetoes and must-haves" {
  var state = open_wedding(), tx = saved_state.fake_tx("ann", Moment.epoch())
  mark(edit state, "ann", [("kiss", :veto), ("cake", :must_have), ("suit", :favorite)])
  while state.remove_next_part(edit tx, "ann") {}
  expect state.role("w", "ann") is none
  expect state.ballots.get(("w", "ann")) == Private("ann", samples.ballot([], ["cake"], ["kiss"]))
}

// Its two pages have room for two of these.
fn listed_photos() -> List<Photo> {
  [
    photo("kiss", 0, group: "kiss"),
    photo("kiss-2", 1, group: "kiss"),
    photo("cake", 2, people: ["Gran"]),
    photo("ann", 3, :portrait),
    photo("bo", 4, :portrait),
    photo("cy", 5, :portrait),
  ]
}

fn listed_wedding(required_guests: Names = []) -> State {
  var state = open_wedding()
  catalog = Catalog { photos: listed_photos(), required_guests }
  state.catalogs.put("w", Private("w", Frozen.of(catalog)))
  state
}

fn slot(id: Str, page: Int, alternates: List<PhotoId> = []) -> Slot {
  listed = listed_photos().first_where(it => it.id == id)
  Slot { photo: listed else photo(id, 9), page, alternates }
}

fn album_of(slots: List<Slot>) -> Album {
  Album { slots, missing_guests: [], missing_must_haves: [] }
}

fn save_album(edit state: State, photo_id: Str) {
  state.albums.put("w", Private("w", album_of([slot(photo_id, 1, alternates: ["kiss-2"])])))
}

fn State.refusal_of(self, saved: Album) -> Text? {
  @refusal("pat", it => it.albums.put("w", Private("w", saved)))
}

test "only its photographer closes a wedding" {
  expect listed_wedding().refusal("pat", it => save_album(edit it, "kiss")) is none
  expect listed_wedding().refusal("ann", it => save_album(edit it, "kiss"))
    == "only its photographer manages a wedding"
}

test "only its photographer holds a wedding, and it reopens if the closing never finishes" {
  var state = open_wedding()
  now = Moment.epoch()
  expect state.refusal("pat", it => it.hold("w", now)) is none
  expect state.refusal("ann", it => it.hold("w", now)) == "only its photographer manages a wedding"

  state.hold("w", now)
  expect state.check_open("w", now + 29s) fails error.Error { status: 409, .. }
  state.check_open("another", now)
  state.check_open("w", now + 30s)
}

test "a closed wedding's album, details, photos, chapters, cover and marks are final" {
  var state = listed_wedding()
  save_album(edit state, "kiss")
  rule = "closing is final"
  expect state.refusal("pat", it => it.remove_wedding("w")) is none
  expect state.refusal("pat", it => save_album(edit it, "cake")) == rule
  expect state.refusal("pat", it => it.albums.remove("w")) == rule
  expect state.refusal("pat", it => it.weddings.put("w", Wedding {
    ..wedding_by("pat"),
    page_count: 1,
  })) == rule

  expect state.refusal("pat", it => list_no_photos(edit it)) == rule
  expect state.refusal("pat", it => set_chapters(edit it, [chapter_from(0)])) == rule
  expect state.refusal("pat", it => choose_cover(edit it, ["kiss"])) == rule
  expect state.refusal("ann", it => mark(edit it, "ann", [("kiss", :veto)])) == rule
}

test "no album is saved with a vetoed photo" {
  var state = listed_wedding()
  mark(edit state, "bo", [("kiss", :veto)])
  expect state.refusal("pat", it => save_album(edit it, "cake")) is none
  expect state.refusal("pat", it => save_album(edit it, "kiss"))
    == "no album is saved with a vetoed photo"

  mark(edit state, "bo", [("kiss-2", :veto)])
  expect state.refusal("pat", it => save_album(edit it, "cake"))
    == "no album is saved with a vetoed photo"
}

test "a saved album fits the stored page count, without crowding or skipping a page" {
  state = listed_wedding()
  expect state.refusal_of(album_of([slot("kiss", 1), slot("ann", 2), slot("bo", 2)])) is none
  expect state.refusal_of(
    album_of(
      each(
        [slot("kiss", 1), slot("cake", 2), slot("ann", 3)],
        [slot("kiss", 1), slot("cake", 1)],
        [slot("cake", 1), slot("ann", 1)],
        [slot("ann", 1), slot("bo", 1), slot("cy", 1)],
        [slot("kiss", 2)],
        [slot("kiss", 0), slot("cake", 1)],
      )
    )
  ) == "a saved album fits its page count"
}

fn divided_wedding(page_count: PageCount, chapters: Chapters) -> State {
  var state = listed_wedding()
  state.set_details("w", "Ann and Bo", page_count)
  set_chapters(edit state, chapters)
  state
}

fn slot_in(start: Int, id: Str, page: Int) -> Slot {
  Slot { ..slot(id, page), chapter: chapter_from(start).title }
}

test "a saved album begins each stored chapter on the next spread, within the page count" {
  state = divided_wedding(4, [chapter_from(0, 0), chapter_from(2, 0), chapter_from(3, 0)])
  kiss = slot_in(0, "kiss", 1)
  right = Album { ..album_of([kiss, slot_in(2, "cake", 3)]), short_chapters: [] }
  expect state.refusal_of(right) is none
  expect state.refusal_of(
    album_of(
      each(
        [kiss, slot_in(2, "cake", 2)],
        [kiss, slot_in(2, "cake", 4)],
        [kiss, slot_in(2, "cake", 3), slot_in(3, "ann", 5)],
        [slot_in(3, "ann", 1), slot_in(3, "bo", 3)],
      )
    )
  ) == "a saved album fits its page count"

  expect state.refusal_of(album_of(each([kiss, slot_in(0, "cake", 2)], [slot("kiss", 1)])))
    == "each spread of a saved album is of one chapter"
}

test "two chapters' portraits can't share a saved page" {
  state = divided_wedding(4, [chapter_from(3, 0), chapter_from(4, 0)])
  expect state.refusal_of(album_of([slot_in(3, "ann", 1), slot_in(4, "bo", 1)]))
    == "each spread of a saved album is of one chapter"
}

test "a saved album gives no chapter more than its stored spreads" {
  slots = [slot_in(0, "kiss", 1), slot_in(0, "cake", 2), slot_in(0, "ann", 3)]
  saved = Album { ..album_of(slots), short_chapters: [] }
  expect divided_wedding(4, [chapter_from(0, max_spreads: 2)]).refusal_of(saved) is none
  expect divided_wedding(4, [chapter_from(0, max_spreads: 1)]).refusal_of(saved)
    == "a saved album keeps each chapter within its spreads"
}

test "a saved album has the stored photos, in order, and one from each group" {
  ungrouped = Slot { ..slot("kiss-2", 2), photo: photo("kiss-2", 1) }
  expect listed_wedding().refusal_of(
    album_of(
      each(
        [slot("kiss", 1), slot("kiss-2", 2)],
        [slot("kiss", 1), ungrouped],
        [slot("cake", 1), slot("cake", 2)],
        [slot("cake", 1), slot("kiss", 2)],
        [slot("unlisted", 1)],
        [slot("cake", 1, alternates: ["unlisted"])],
      )
    )
  ) == "a saved album has listed photos in order, with no near duplicates"
}

test "a saved album reports every stored guest and must-have that it lacks, and no others" {
  var state = listed_wedding(required_guests: ["Gran", "Al"])
  mark(edit state, "ann", [("kiss", :must_have), ("cake", :must_have), ("cy", :favorite)])
  mark(edit state, "bo", [("bo", :must_have)])
  right = Album {
    slots: [slot("cake", 1)],
    missing_guests: ["Al"],
    missing_must_haves: ["bo", "kiss"],
  }

  expect state.refusal_of(right) is none
  expect state.refusal_of(
    each(
      Album { ..right, missing_guests: [] },
      Album { ..right, missing_guests: ["Gran", "Al"] },
      Album { ..right, missing_must_haves: ["kiss"] },
      Album { ..right, missing_must_haves: ["bo", "cake", "kiss"] },
      Album { ..right, missing_must_haves: ["kiss", "bo"] },  // This order shows whose they were.
    )
  ) == "a saved album reports just what it left out"
}

test "a saved album reports every stored chapter that fell short, in order, and no others" {
  state =
    divided_wedding(4, [chapter_from(0, 2), chapter_from(2), chapter_from(3), chapter_from(9, 0)])
  right = Album {
    ..album_of([slot_in(0, "kiss", 1), slot_in(2, "cake", 3)]),
    short_chapters: ["from 0", "from 3"],
  }

  rule = "a saved album reports just the chapters that fell short"
  expect state.refusal_of(right) is none
  expect listed_wedding().refusal_of(Album { ..album_of([]), short_chapters: [] }) == rule
  expect state.refusal_of(
    each(
      Album { ..right, short_chapters: none },
      Album { ..right, short_chapters: ["from 3"] },
      Album { ..right, short_chapters: ["from 3", "from 0"] },
      Album { ..right, short_chapters: ["from 0", "from 3", "from 9"] },
    )
  ) == rule
}

fn covered_by(front: Photo) -> Album {
  Album { ..album_of([slot("kiss", 1)]), cover: some(some(front)) }
}

test "a saved album's cover is a stored choice that's listed, and breaks no other rule" {
  var state = listed_wedding()
  [kiss, kiss_2, cake, ann, ..] = listed_photos() else panic("six photos are listed")
  rule = "a saved album's cover is a listed choice, with no near duplicate on the pages"
  expect state.refusal_of(covered_by(cake)) == rule

  choose_cover(edit state, ["kiss", "kiss-2", "cake", "unlisted"])
  for front in [kiss, cake] { expect state.refusal_of(covered_by(front)) is none }
  for front in [ann, kiss_2, Photo { ..kiss_2, duplicate_group: none }, photo("unlisted", 9)] {
    expect state.refusal_of(covered_by(front)) == rule
  }

  mark(edit state, "bo", [("cake", :veto)])
  expect state.refusal_of(covered_by(cake)) == "no album is saved with a vetoed photo"
}

test "whatever album is made of the stored rows can be saved" (sketch: Sketch) {
  sample = sketch.wedding()
  var state = open_wedding()
  state.weddings.put("w", Wedding { ..wedding_by("pat"), page_count: sample.page_count })
  state.catalogs.put("w", Private("w", Frozen.of(sample.catalog)))
  for i, ballot in sample.ballots { state.ballots.put(("w", "{i}"), Private("{i}", ballot)) }
  set_chapters(edit state, sample.chapters)
  choose_cover(edit state, sketch.cover_choices())
  made = sample.album(sketch.cover_choices())
  expect state.refusal_of(made) is none
}

test "a wedding has at most two partners and 100 voters" {
  (state, message) = (open_wedding(), "A wedding has at most two partners, and 100 voters in all.")
  expect state.refusal("pat", it => invite(edit it, "i", :partner)) == message
  expect state.refusal("pat", it => for i in 3..100 { invite(edit it, "{i}", :relative) }) is none
  expect state.refusal("pat", it => for i in 3..101 { invite(edit it, "{i}", :relative) })
    == message
}

test "deleting a wedding leaves nothing of it" {
  var state = open_wedding()
  invite(edit state, "i", :relative)
  list_no_photos(edit state)
  set_chapters(edit state, [chapter_from(0)])
  choose_cover(edit state, ["kiss"])
  mark(edit state, "ann", [("cake", :veto)])
  save_album(edit state, "kiss")
  state.hold("w", Moment.epoch())
  state.remove_wedding("w")
  State {
    weddings,
    voters,
    invitations,
    catalogs,
    chapters,
    cover_choices,
    ballots,
    albums,
    held_until,
  } = state

  expect [
    weddings.size(),
    voters.size(),
    invitations.size(),
    catalogs.size(),
    chapters.size(),
    cover_choices.size(),
    ballots.size(),
    albums.size(),
    held_until.size(),
  ] == [0; 9]
}
