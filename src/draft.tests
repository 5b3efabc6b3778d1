import ./alternates { alternates_for }
import ./ballot as marks { Ballot }
import ./model { chapter_at, in_order, Wedding }
import ./samples { ballot, chapter_from, photo, Sketch }
import ./selection { Selection }

fn best_of(
  photos: [Photo],
  page_count: Size,
  ballots: [Ballot],
  required: [Name] = [],
  chapters: [Chapter] = [],
) -> List<Text> {
  var draft = Draft(photos, page_count, required, marks.votes_on(photos, ballots), chapters)
  draft.add_best(draft.all_photos())
  draft.room.picks.map(at => photos[at].id)
}

fn plain_photos(ids: [Str]) -> List<Photo> { ids.map(id => photo(id, 0)) }

test "a side of the family that's outnumbered still gets its share" {
  photos = plain_photos(["a1", "a2", "a3", "a4", "a5", "b1", "b2", "b3"])
  ballots = List.filled(3, ballot(["a1", "a2", "a3", "a4", "a5"]))
    + List.filled(2, ballot(["b1", "b2", "b3"]))
  expect best_of(photos, 5, ballots).count(id => id.starts_with("b")) == 2
}

test "must-haves come before required guests, and those before favorites" {
  photos = [photo("loved", 0), photo("gran", 1, people: ["Gran"]), photo("rings", 2)]
  ballots = [ballot([], must_haves: ["rings"]), ballot(["loved"]), ballot(["loved"])]
  expect best_of(photos, 1, ballots, ["Gran"]) == ["rings"]
  expect best_of(photos, 2, ballots, ["Gran"]) == ["gran", "rings"]
}

test "a chapter's minimum gives way to must-haves and required guests, but not to favorites" {
  photos = [
    photo("loved", 0),
    photo("gran", 1, people: ["Gran"]),
    photo("rings", 2),
    photo("dance", 3),
  ]
  chapters = [chapter_from(0, 0), chapter_from(3)]
  expect best_of(photos, 1, [ballot([], ["rings"])], [], chapters) == ["rings"]
  expect best_of(photos, 1, [], ["Gran"], chapters) == ["gran"]
  expect best_of(photos, 1, List.filled(100, ballot(["loved"])), [], chapters) == ["dance"]
}

test "chapters that wish for more than fits take turns" {
  photos = List.filled_by(8, i => photo("{if i < 4 { "a" } else { "b" }}{i}", i))
  chapters = [chapter_from(0, 400), chapter_from(4, 3)]
  picked = best_of(photos, 4, [ballot(["a0", "a1", "a2", "a3"])], [], chapters)
  expect picked.count(id => id.starts_with("b")) == 2
}

test "when their must-haves don't all fit, the partners take turns" {
  photos = plain_photos(["a1", "a2", "a3", "b1", "b2", "b3"])
  ballots = [
    ballot([], ["a1", "a2", "a3"]),
    ballot([], ["b1", "b2", "b3"]),
    ballot(["a1", "a2", "a3"]),
  ]
  expect best_of(photos, 4, ballots).count(id => id.starts_with("b")) == 2
}

test "spare pages go to the people who are pictured least" {
  photos = [
    photo("ann", 0, people: ["Ann"]),
    photo("ann-2", 1, people: ["Ann"]),
    photo("cy", 2, people: ["Cy"]),
  ]
  expect best_of(photos, 2, [ballot(["ann"])]) == ["ann", "cy"]
}

test "ties are scattered through the day" {
  photos = List.filled_by(64, i => photo("{i}", i))
  expect best_of(photos, 4, []) == ["0", "16", "32", "48"]
}

// What `photo` adds to `picked`, worked out afresh from README.md's words, in 2,520ths.
fn model_gain(photo: Photo, picked: [Photo], wedding: Wedding) -> (Int, Int, Int, Int, Int) {
  (required, chapters) = (wedding.catalog.required_guests, wedding.chapters)
  var must_have = 0, voters = 0
  for voter in wedding.ballots {
    own_must_haves = picked.count(it => voter.marks.get(it.id) == :must_have)
    choices = picked.count(it => voter.marks.get(it.id) is some(:favorite | :must_have))
    if voter.marks.get(photo.id) == :must_have { must_have += 2520 / (1 + own_must_haves) }
    if voter.marks.get(photo.id) is some(:favorite | :must_have) { voters += 2520 / (1 + choices) }
  }

  times_shown = photo.people.map(name => picked.count(it => it.people.has(name)))
  first_shown =
    required.count(name => photo.people.has(name) and not picked.any(it => it.people.has(name)))
  own = chapter_at(photo, chapters)
  in_chapter = picked.count(it => chapter_at(it, chapters) == own)
  chapter = if in_chapter < (own?.min_photos else 0) { 2520 / (1 + in_chapter) } else { 0 }
  (must_have, first_shown, chapter, voters, times_shown.sum(times => 2520 / (1 + times)))
}

test "each pick is the best that can go in, as a slow model finds it" (sketch: Sketch) {
  wedding = sketch.wedding()
  photos = in_order(wedding.catalog.photos)
  var expected = Selection(photos, wedding.page_count, wedding.chapters)
  loop {
    picked = expected.picks.map(at => photos[at])
    open = List.filled_by(photos.size, at => at).filter(at => {
      var trial = copy expected
      trial.add(at)
    })

    scattered = [0, 8, 4, 2, 6, 1, 9, 5, 3, 7]
    best = open.max_by(at => {
      (model_gain(photos[at], picked, wedding), -(scattered.find(at) else panic("too many")))
    }) else break

    expect expected.add(best)
  }

  var draft = wedding.blank_draft(photos)
  draft.add_best(draft.all_photos())
  expect draft.room.picks == expected.picks
}

test "a pick is worth just what it would gain if it were taken out" (sketch: Sketch) {
  wedding = sketch.wedding()
  photos = in_order(wedding.catalog.photos)
  var draft = wedding.blank_draft(photos)
  for pick in draft.add_best(draft.all_photos()) {
    var others = copy draft
    others.remove(pick)
    expect draft.tally.worth_of(pick) == others.tally.gain(pick)
  }
}

test "each slot's alternates are the best by the same model" (sketch: Sketch) {
  wedding = sketch.wedding()
  photos = in_order(wedding.catalog.photos)
  blank = wedding.blank_draft(photos)
  var draft = copy blank, chosen = Selection(photos, wedding.page_count, wedding.chapters)
  chosen.add_each(draft.add_best(draft.all_photos()))
  picks = chosen.picks
  for slot, alternates in alternates_for(chosen, blank) {
    others = picks.filter(at => at != picks[slot]).map(at => photos[at])
    gains = photos.map(it => model_gain(it, others, wedding))
    possible = chosen.stand_ins(slot).map(at => gains[at])
    expect alternates.map(at => gains[at]) == possible.sorted().reversed().first_items(3)
  }
}
