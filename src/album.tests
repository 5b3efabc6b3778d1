// Tests of a whole album. Those of how its photos are picked are in must_haves.tests,
// picking.tests (the required guests) and filling.tests.
import ./model { chapter_at, ids_in, in_order, Wedding }
import ./samples { ballot, chapter_from, photo, Sketch }

// ## What goes in, and in what order

test "with no photos, everything that was asked for is reported" {
  album = make(Catalog { photos: [], required_guests: ["Gran"] }, 2, [ballot([], ["rings"])])
  expect album == Album { slots: [], missing_guests: ["Gran"], missing_must_haves: ["rings"] }
}

test "a photo is left out only if it's vetoed or can't go in, and a must-have only for other must-haves" (
  sketch: Sketch,
) {
  wedding = sketch.wedding()
  album = wedding.album()
  picked = album.slots.map(slot => slot.photo)
  must_haves = picked.filter(it => wedding.is_must_have(it))
  expect wedding.allows(picked)
  for left_out in wedding.catalog.photos.filter(it => not picked.has(it)) {
    others = if album.missing_must_haves.has(left_out.id) { must_haves } else { picked }
    expect not wedding.allows(others + [left_out])
  }
}

test "photos go in order of time, and then of id" {
  photos = [photo("late", 9), photo("b", 5), photo("a", 5), photo("early", -1)]
  expect ids_in(make(Catalog { photos }, 9, [])) == ["early", "a", "b", "late"]
}

test "the order of the photos and of the ballots makes no difference" (sketch: Sketch) {
  wedding = sketch.wedding()
  var backward = copy wedding
  backward.catalog.photos.reverse()
  backward.ballots.reverse()
  expect backward.album() == wedding.album()
}

// ## Vetoes

test "a veto beats a must-have, a required guest and every favorite" {
  catalog = Catalog {
    photos: [photo("gran", 0, people: ["Gran"]), photo("cake", 1)],
    required_guests: ["Gran"],
  }

  album = make(catalog, 9, [ballot([], vetoes: ["gran"]), ballot([], ["gran"]), ballot(["gran"])])
  expect ids_in(album) == ["cake"]
  expect album.missing_guests == ["Gran"] and album.missing_must_haves == ["gran"]
}

test "a veto leaves the photo's near duplicates in the running" {
  photos = [photo("blink", 0, group: "g"), photo("smile", 1, group: "g")]
  expect ids_in(make(Catalog { photos }, 9, [ballot([], vetoes: ["blink"])])) == ["smile"]
}

test "the album is the same whichever partner a veto came from" (sketch: Sketch) {
  wedding = sketch.wedding()
  var swapped = copy wedding.ballots
  for photo in wedding.catalog.photos {
    (first, second) = (swapped[0].marks.get(photo.id), swapped[1].marks.get(photo.id))
    if first == :veto or second == :veto {
      swapped[0].apply(Map.of_pairs([(photo.id, second)]))
      swapped[1].apply(Map.of_pairs([(photo.id, first)]))
    }
  }

  expect Wedding { ..wedding, ballots: swapped }.album() == wedding.album()
}

// ## Alternates

test "a slot's alternates are the best three, by what they'd add without its photo" {
  photos = [
    photo("plain", 0),
    photo("also-plain", 1),
    photo("liked", 2),
    photo("gran", 3, people: ["Gran"], group: "g"),
    photo("gran-2", 4, people: ["Gran"], group: "g"),
    photo("loved", 5),
    photo("tall", 6, :portrait),
    photo("vetoed", 7, people: ["Gran"]),
  ]

  ballots = [
    ballot(["gran", "loved", "tall"], vetoes: ["vetoed"]),
    ballot(["liked", "loved", "tall"]),
  ]
  album = make(Catalog { photos, required_guests: ["Gran"] }, 1, ballots)
  expect ids_in(album) == ["gran"] and album.slots[0].alternates == ["gran-2", "loved", "liked"]
}

test "a partner's favorites don't push her must-haves down the alternates" {
  photos = [photo("his", 0), photo("hers", 1), photo("his-2", 2), photo("hers-2", 3)]
  ballots = [
    ballot(["his", "his-2"], ["hers", "hers-2"]),
    ballot([], ["his", "his-2"]),
    ballot(["his", "hers"]),
  ]

  album = make(Catalog { photos }, 2, ballots)
  expect ids_in(album) == ["his", "hers"] and album.slots[1].alternates == ["hers-2", "his-2"]
}

test "a slot's alternates come from its own chapter" {
  catalog = Catalog { photos: [photo("a", 0), photo("b", 1), photo("c", 2), photo("d", 3)] }
  album = make(catalog, 1, [ballot(["b"])], [chapter_from(0), chapter_from(1), chapter_from(3)])
  expect ids_in(album) == ["b"] and album.slots[0].alternates == ["c"]
}

test "the alternates are photos that could be swapped in with nothing else moving" (
  sketch: Sketch,
) {
  wedding = sketch.wedding()
  album = wedding.album()
  for i, slot in album.slots {
    possible = wedding.catalog.photos.filter(other => {
      var swapped = album.slots.map(it => it.photo)
      swapped[i] = other
      not ids_in(album).has(other.id)
        and other.orientation == slot.photo.orientation
        and chapter_at(other, wedding.chapters) == chapter_at(slot.photo, wedding.chapters)
        and swapped == in_order(swapped)
        and wedding.allows(swapped)
    })

    expect Set.of(slot.alternates).size == min(possible.size, 3)
    expect slot.alternates.all(id => possible.any(it => it.id == id))
  }
}

// ## The cover

test "the cover is the first choice that's listed, not vetoed and no near duplicate of the pages" (
  sketch: Sketch,
) {
  (wedding, choices) = (sketch.wedding(), sketch.cover_choices())
  (catalog, plain) = (wedding.catalog, wedding.album())
  listed = choices.flat_map(id => catalog.photos.filter(it => it.id == id))
  usable = listed.filter(choice => {
    // The cover takes no page, so these are given all the pages that they could need.
    whole = catalog.photos.filter(it => it == choice or ids_in(plain).has(it.id))
    Wedding { ..wedding, page_count: whole.size, chapters: [] }.allows(whole)
  })

  expect wedding.album(choices)
    == Album { ..plain, cover: if choices.is_empty() { none } else { some(usable.first()) } }
}

test "a must-have that's only on the cover is reported, and its group stays among the alternates" {
  photos = [photo("a", 0), photo("k1", 1, group: "k"), photo("k2", 2, group: "k")]
  album = make(Catalog { photos }, 1, [ballot([], ["a", "k2"]), ballot(["a"])], [], ["k2"])
  expect ids_in(album) == ["a"] and album.slots[0].alternates == ["k2", "k1"]
  expect album.cover == some(some(photos[2])) and album.missing_must_haves == ["k2"]
}
