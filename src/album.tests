import ./samples { ballot, photo, Sketch }

fn Album.ids(self) -> List<Text> { @slots.map(slot => slot.photo.id) }

test "with no photos, everything that was asked for is reported" {
  album = make(Catalog { photos: [], required_guests: ["Gran"] }, 2, [ballot([], ["rings"])])
  expect album == Album { slots: [], missing_guests: ["Gran"], missing_must_haves: ["rings"] }
}

test "a veto beats a must-have, a required guest and every favorite" {
  catalog = Catalog {
    photos: [photo("gran", 0, people: ["Gran"]), photo("cake", 1)],
    required_guests: ["Gran"],
  }

  album = make(catalog, 9, [ballot([], vetoes: ["gran"]), ballot([], ["gran"]), ballot(["gran"])])
  expect album.ids() == ["cake"]
  expect album.missing_guests == ["Gran"] and album.missing_must_haves == ["gran"]
}

test "a veto leaves the photo's near duplicates in the running" {
  photos = [photo("blink", 0, group: "g"), photo("smile", 1, group: "g")]
  expect make(Catalog { photos }, 9, [ballot([], vetoes: ["blink"])]).ids() == ["smile"]
}

test "of two must-haves that are near duplicates, one goes in and the other is reported" {
  photos = [photo("a", 0, group: "g"), photo("b", 1, group: "g")]
  album = make(Catalog { photos }, 9, [ballot([], ["a"]), ballot([], ["b"]), ballot(["b"])])
  expect album.ids() == ["b"] and album.missing_must_haves == ["a"]
}

test "photos go in order of time, and then of id" {
  photos = [photo("late", 9), photo("b", 5), photo("a", 5), photo("early", -1)]
  expect make(Catalog { photos }, 9, []).ids() == ["early", "a", "b", "late"]
}

test "the order of the photos and of the ballots makes no difference" (sketch: Sketch) {
  (catalog, ballots) = (sketch.catalog(), sketch.ballots())
  backward = Catalog { ..catalog, photos: catalog.photos.reversed() }
  expect make(backward, sketch.page_count, ballots.reversed())
    == make(catalog, sketch.page_count, ballots)
}

test "the album is the same whichever partner a veto came from" (sketch: Sketch) {
  var swapped = sketch.ballots()
  for photo in sketch.catalog().photos {
    (first, second) = (swapped[0].marks.get(photo.id), swapped[1].marks.get(photo.id))
    if first == :veto or second == :veto {
      swapped[0].apply(Map.of_pairs([(photo.id, second)]))
      swapped[1].apply(Map.of_pairs([(photo.id, first)]))
    }
  }

  expect make(sketch.catalog(), sketch.page_count, swapped)
    == make(sketch.catalog(), sketch.page_count, sketch.ballots())
}
