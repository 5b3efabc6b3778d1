// What becomes of a pick that no guest or chapter turns out to need.
import random
import ./album { make }
import ./ballot as marks { Ballot }
import ./catalog { Catalog }
import ./model { ids_in, Wedding }
import ./samples { ballot, chapter_from, draw_wedding, photo, Sketch }

// u and v show all of t's guests.
fn groups_and_dance() -> Catalog {
  photos = [
    photo("t", 0, people: ["A", "B", "C", "D"]),
    photo("u", 1, people: ["A", "B", "E"]),
    photo("v", 2, people: ["C", "D", "F"]),
    photo("dance", 3),
  ]

  Catalog { photos, required_guests: ["A", "B", "C", "D", "E", "F"] }
}

test "a group photo that no guest needs doesn't cost a chapter" {
  ballots: List<Ballot> = if each(true, false) { [ballot(["dance"])] } else { [] }
  album = make(groups_and_dance(), 4, ballots, [chapter_from(0), chapter_from(3)])
  expect ids_in(album) == ["u", "v", "dance"] and album.slots.map(slot => slot.page) == [1, 2, 3]
  expect album.missing_guests == [] and album.short_chapters == []
}

test "a group photo that no guest needs competes with the favorites, unless it's a must-have" {
  (catalog, cy) = (groups_and_dance(), ballot(["dance"]))
  expect ids_in(make(catalog, 3, [cy])) == ["u", "v", "dance"]
  expect ids_in(make(catalog, 4, [cy])) == ["t", "u", "v", "dance"]
  expect ids_in(make(catalog, 3, [ballot([], ["t"]), cy])) == ["t", "u", "v"]
  expect ids_in(make(catalog, 3, [ballot(["t"]), ballot(["t"]), cy])) == ["t", "u", "v"]
}

test "so does one whose guests turn out to be in the favorites" {
  photos = [
    photo("both", 0, people: ["A", "B"]),
    photo("a", 1, people: ["A"]),
    photo("b", 2, people: ["B"]),
    photo("dance", 3),
  ]

  ballots = [ballot(["a", "dance"]), ballot(["a"]), ballot(["b"]), ballot(["b"])]
  album = make(Catalog { photos, required_guests: ["A", "B"] }, 3, ballots)
  expect ids_in(album) == ["a", "b", "dance"]
}

test "a guest's only photo in the album stays, though a favorite that's left out shows them too" {
  photos = [
    photo("f", 0, people: ["C"]),
    photo("t", 1, people: ["A", "B", "C"]),
    photo("u", 2, people: ["A", "D"]),
    photo("v", 3, people: ["B", "E"]),
  ]

  album = make(Catalog { photos, required_guests: ["A", "B", "C", "D", "E"] }, 3, [ballot(["f"])])
  expect ids_in(album) == ["t", "u", "v"] and album.slots[0].alternates == ["f"]
  expect album.missing_guests == [] and album.missing_must_haves == []
}

test "if a guest needs just one of two photos, the one that's worth less goes" {
  photos = [
    photo("s", 0, people: ["A", "B", "C", "X"]),
    photo("t", 1, people: ["D", "E", "F", "X"]),
    photo("u", 2, people: ["A", "D", "P"]),
    photo("v", 3, people: ["B", "E", "Q"]),
    photo("w", 4, people: ["C", "F", "R"]),
    photo("dance", 5),
  ]

  catalog = Catalog { photos, required_guests: ["A", "B", "C", "D", "E", "F", "P", "Q", "R", "X"] }
  liked = each("s", "t")
  album = make(catalog, 5, [ballot(["dance"]), ballot([liked])])
  expect ids_in(album) == [liked, "u", "v", "w", "dance"]
  expect album.missing_guests == [] and album.missing_must_haves == []
}

test "a photo that a chapter no longer needs gives way to a near duplicate that's a favorite" {
  photos = [photo("k1", 0, group: "k"), photo("k2", 1, people: ["Al"], group: "k"), photo("a", 2)]

  chapters = [chapter_from(0, 0), chapter_from(1)]
  expect ids_in(make(Catalog { photos }, 9, [ballot(["k1"])], chapters)) == ["k1", "a"]
}

// k2 takes the group in its chapter's turn, which releases Gran's other photo. In the end nothing
// needs k2, and the first chapter needs k1.
test "once a pick is released, a photo that nothing needs gives way to a short chapter too" {
  photos = [
    photo("k1", 0, group: "k"),
    photo("gran", 1, people: ["Gran"]),
    photo("dance", 2),
    photo("k2", 3, people: ["Gran"], group: "k"),
  ]

  chapters = [chapter_from(0, min_photos: 2), chapter_from(2)]
  album = make(Catalog { photos, required_guests: ["Gran"] }, 4, [], chapters)
  expect ids_in(album) == ["k1", "gran", "dance"] and album.short_chapters == []
}

// Tries each photo that's left out in the place of each pick that nothing needs.
fn check_unneeded(wedding: Wedding) {
  (photos, picked) = (wedding.catalog.photos, wedding.picked())
  is_plain = photos.all(it => it.orientation == :landscape and it.duplicate_group is none)
  for pick in picked.filter(it => not wedding.is_must_have(it)) {
    others = picked.filter(it => it != pick)
    if wedding.missed_by(others) > wedding.missed_by(picked)
        or wedding.chapter_needs(pick, others) {
      continue
    }

    for rival in photos.filter(it => not picked.has(it) and wedding.allows(others + [it])) {
      expect wedding.is_chosen(pick) or not wedding.is_chosen(rival)

      // A chapter's turn may have taken a group or half a page that another chapter could have
      // used.
      if is_plain { expect not wedding.chapter_needs(rival, others) }
    }
  }
}

test "a photo that nothing needs keeps out no short chapter, nor a favorite unless it's one too" (
  sketch: Sketch,
  seed: u64,
) {
  set_time_limit(120s)
  check_unneeded(sketch.wedding())
  var rng = random.new(seed)
  for _ in 0..5 {
    check_unneeded(draw_wedding(6 + rng.below(14), [none, none, :favorite], edit rng))
  }
}
