import ./ballot as marks { Ballot }
import ./catalog { Catalog }
import ./samples { ballot, photo, Sketch }

fn best_of(
  photos: [Photo],
  page_count: Size,
  ballots: [Ballot],
  required: [Name] = [],
) -> List<Text> {
  var draft = Draft(photos, page_count, required, marks.votes_on(photos, ballots), [])
  draft.add_best(draft.all_photos())
  draft.selection.picks.map(at => photos[at].id)
}

fn plain_photos(ids: [Str]) -> List<Photo> { ids.map(id => photo(id, 0)) }

test "a side of the family that's outnumbered still gets its share" {
  photos = plain_photos(["a1", "a2", "a3", "a4", "a5", "b1", "b2", "b3"])
  ballots = List.filled(3, ballot(["a1", "a2", "a3", "a4", "a5"]))
    + List.filled(2, ballot(["b1", "b2", "b3"]))
  expect best_of(photos, 5, ballots).count(id => id.starts_with("b")) == 2
}

test "must-haves come before required guests, and those before favorites" {
  photos = [photo("loved", 0), photo("gran", 1, people: ["Gran"]), photo("rings", 2)]
  ballots = [ballot([], must_haves: ["rings"]), ballot(["loved"]), ballot(["loved"])]
  expect best_of(photos, 1, ballots, ["Gran"]) == ["rings"]
  expect best_of(photos, 2, ballots, ["Gran"]) == ["gran", "rings"]
}

test "when their must-haves don't all fit, the partners take turns" {
  photos = plain_photos(["a1", "a2", "a3", "b1", "b2", "b3"])
  ballots = [
    ballot([], ["a1", "a2", "a3"]),
    ballot([], ["b1", "b2", "b3"]),
    ballot(["a1", "a2", "a3"]),
  ]
  expect best_of(photos, 4, ballots).count(id => id.starts_with("b")) == 2
}

test "spare pages go to the people who are pictured least" {
  photos = [
    photo("ann", 0, people: ["Ann"]),
    photo("ann-2", 1, people: ["Ann"]),
    photo("cy", 2, people: ["Cy"]),
  ]
  expect best_of(photos, 2, [ballot(["ann"])]) == ["ann", "cy"]
}

test "ties are scattered through the day" {
  photos = List.filled_by(64, i => photo("{i}", i))
  expect best_of(photos, 4, []) == ["0", "16", "32", "48"]
}

// What `photo` adds to `picked`, worked out afresh from README.md's words, in 2,520ths.
fn model_gain(
  photo: Photo,
  picked: [Photo],
  ballots: [Ballot],
  required: [Name],
) -> (Int, Int, Int, Int) {
  var must_have = 0, voters = 0
  for voter in ballots {
    own_must_haves = picked.count(it => voter.marks.get(it.id) == :must_have)
    choices = picked.count(it => voter.marks.get(it.id) is some(:favorite | :must_have))
    if voter.marks.get(photo.id) == :must_have { must_have += 2520 / (1 + own_must_haves) }
    if voter.marks.get(photo.id) is some(:favorite | :must_have) { voters += 2520 / (1 + choices) }
  }

  times_shown = photo.people.map(name => picked.count(it => it.people.has(name)))
  first_shown =
    required.count(name => photo.people.has(name) and not picked.any(it => it.people.has(name)))
  (must_have, first_shown, voters, times_shown.sum(times => 2520 / (1 + times)))
}

test "each pick is the best that can go in, as a slow model finds it" (sketch: Sketch) {
  (catalog, ballots) = (sketch.catalog(), sketch.ballots())
  photos = catalog.photos
  var model = Selection(photos, sketch.page_count, [])
  loop {
    picked = model.picks.map(at => photos[at])
    open = List.filled_by(photos.size, at => at).filter(at => {
      var trial = copy model
      trial.add(at)
    })

    scattered = [0, 8, 4, 2, 6, 1, 9, 5, 3, 7]
    best = open.max_by(at => {
      (
        model_gain(photos[at], picked, ballots, catalog.required_guests),
        -(scattered.find(at) else panic("too many")),
      )
    }) else break

    expect model.add(best)
  }

  expect best_of(photos, sketch.page_count, ballots, catalog.required_guests)
    == model.picks.map(at => photos[at].id)
}

test "each slot's alternates are the best by the same model" (sketch: Sketch) {
  (catalog, ballots) = (sketch.catalog(), sketch.ballots())
  Catalog { photos, required_guests } = catalog
  var draft = Draft(photos, sketch.page_count, required_guests, marks.votes_on(photos, ballots), [])
  draft.add_best(draft.all_photos())
  picks = draft.selection.picks
  for slot, alternates in draft.alternates() {
    others = picks.filter(at => at != picks[slot]).map(at => photos[at])
    gains = photos.map(it => model_gain(it, others, ballots, required_guests))
    possible = draft.selection.stand_ins(slot).map(at => gains[at])
    expect alternates.map(at => gains[at]) == possible.sorted().reversed().first_items(3)
  }
}
