// The must-haves that an album gets.
import random
import ./album { make }
import ./catalog { Catalog, Name, Photo }
import ./model { ids_in, in_order, Wedding }
import ./samples {
  ballot, candids, chapter_from, draw_ballot, draw_wedding, gran_in_k2, guests_named, photo,
}

// ## When they don't all fit

test "when their must-haves don't all fit, the partners get equal numbers, whatever anyone likes" (
  seed: u64,
) {
  set_time_limit(120s)
  var rng = random.new(seed)
  guests = guests_named("guest ", 6)
  photos = List.filled_by(2 + rng.below(20), i => {
    photo("p{i}", rng.below(10), people: guests.filter(_ => rng.below(4) == 0))
  })

  catalog = Catalog { photos, required_guests: guests.filter(_ => rng.below(2) == 0) }
  couple = List.filled_by(2, _ => draw_ballot(photos, [none, :favorite, :must_have], edit rng))
  relatives = List.filled_by(rng.below(4), _ => draw_ballot(photos, [none, :favorite], edit rng))
  wanted = couple.map(partner => partner.must_haves())
  for page_count in 1..Set.of(wanted[0] + wanted[1]).size {
    ids = ids_in(make(catalog, page_count, couple + relatives))
    got = wanted.map(theirs => ids.count(id => theirs.has(id)))
    for (one, other) in [(0, 1), (1, 0)] {
      expect got[one] >= got[other] - 1 or got[one] == wanted[one].size
    }
  }
}

test "a departed partner's must-haves take their turn with the couple's" {
  ids = ["a1", "a2", "a3", "b1", "b2", "b3", "d1", "d2", "d3"]
  ballots = [ballot(ids[3..], ids[..3]), ballot([], ids[3..6]), ballot([], ids[6..])]
  picked = ids_in(make(Catalog { photos: ids.map(id => photo(id, 0)) }, 6, ballots))
  for partner in ["a", "b", "d"] { expect picked.count(id => id.starts_with(partner)) == 2 }
}

// ## When they are near duplicates

test "of two must-haves that are near duplicates, one goes in and the other is reported" {
  photos = [photo("a", 0, group: "g"), photo("b", 1, group: "g")]
  album = make(Catalog { photos }, 9, [ballot([], ["a"]), ballot([], ["b"]), ballot(["b"])])
  expect ids_in(album) == ["b"] and album.missing_must_haves == ["a"]
}

test "of near duplicates that the same partners must have, the one that costs no guest goes in" {
  catalog = Catalog { photos: gran_in_k2(), required_guests: ["Al", "Di", "Gran"] }
  album = make(catalog, 10, List.filled(each(1, 2), ballot([], ["k1", "k2"])))
  expect ids_in(album) == ["k2", "x"]
  expect album.missing_guests == [] and album.missing_must_haves == ["k1"]
}

test "a must-have doesn't give way to a near duplicate that its partners didn't all insist on" {
  catalog = Catalog { photos: gran_in_k2(), required_guests: ["Al", "Di", "Gran"] }
  (ann, bo) = each(
    (ballot([], ["k1"]), ballot([])),
    (ballot([], ["k1"]), ballot([], ["k2"])),
    (ballot([], ["k1", "k2"]), ballot([], ["k1"])),
  )

  album = make(catalog, 10, [ann, bo])
  expect ids_in(album) == ["k1", "x"] and album.missing_guests == ["Gran"]
}

test "nor to one that would cost another must-have" {
  photos = [
    photo("k1", 0, :portrait, ["Al", "Di"], "k"),
    photo("rings", 1, :portrait),
    photo("k2", 2, people: ["Gran"], group: "k"),
    photo("kiss", 3, people: ["Al", "Di"]),
  ]

  catalog = Catalog { photos, required_guests: ["Al", "Di", "Gran"] }
  ann = ballot([], ["k1", "k2", "rings", "kiss"])
  expect ids_in(make(catalog, 2, [ann, ballot(["k1"])])) == ["k1", "rings", "kiss"]
  expect ids_in(make(catalog, 3, [ann, ballot(["k1"])])) == ["rings", "k2", "kiss"]
}

test "the room that a smaller one frees goes to another must-have, and not to a favorite" {
  photos = [
    photo("k1", 0, :landscape, ["Al", "Di", "Ed"], "k"),
    photo("k2", 1, :portrait, ["Al", "Gran"], "k"),
    photo("rings", 2, :portrait, ["Di", "Ed"]),
    photo("toast", 3, :portrait, ["Di", "Ed"]),
  ]

  catalog = Catalog { photos, required_guests: ["Al", "Di", "Ed", "Gran"] }
  album = make(catalog, 1, [ballot([], ["k1", "k2", "rings"]), ballot(["toast"])])
  expect ids_in(album) == ["k2", "rings"]
  expect album.missing_guests == [] and album.missing_must_haves == ["k1"]
}

// There are too many choices to try every album. A family's second photo has to go in if it's the
// only one of their gran, and otherwise the first stays.
test "at a large wedding, just the must-haves that cost a guest are changed" (seed: u64) {
  set_time_limit(120s)
  var rng = random.new(seed), photos = List<Photo>(), guests = List<Name>()
  is_only_photo = List.filled_by(20 + rng.below(20), _ => rng.below(2) == 0)
  for i, is_only in is_only_photo {
    people: List<Name> = ["Al {i}", "Di {i}", "Gran {i}"]
    for (id, shown) in [("first {i}", people[..2]), ("second {i}", people[2..])] {
      photos.push(photo(id, rng.below(600), people: shown, group: "{i}"))
    }

    photos.push(photo("couple {i}", rng.below(600), people: people[..2]))
    if not is_only {
      photos.push(photo("gran {i}", rng.below(600), people: people[2..]))
    }

    guests.extend(people)
  }

  grouped = photos.filter(it => it.duplicate_group is not none)
  ann = ballot([], grouped.map(it => it.id[..]))
  album = make(Catalog { photos, required_guests: guests }, 2 * is_only_photo.size, [ann])
  expect album.missing_guests == []
  for i, is_only in is_only_photo { expect ids_in(album).has("second {i}") == is_only }
}

test "a crowded party doesn't keep that choice from being made in the vows" {
  set_time_limit(120s)
  var rng = random.new(0)
  crowd = guests_named("g", 200)
  photos = gran_in_k2() + candids(crowd, 1_000, 6, 600, edit rng)
  catalog = Catalog { photos, required_guests: crowd + ["Al", "Di", "Gran"] }
  chapters = [chapter_from(0), chapter_from(600, max_spreads: 5)]
  album = make(catalog, 60, [ballot([], ["k1", "k2"])], chapters)
  expect ids_in(album).first_items(2) == ["k2", "x"]
}

// ## Every other way to choose among twins

// Whether two photos are near duplicates that just the same partners must have, or are one photo.
fn are_twins(a: Photo, b: Photo, wedding: Wedding) -> Bool {
  (a == b or (a.duplicate_group is not none and a.duplicate_group == b.duplicate_group))
    and wedding.insisting_on(a) == wedding.insisting_on(b)
}

// The must-haves that go in one at a time by the steps of picking, which draft.tests checks.
fn first_must_haves(wedding: Wedding) -> List<Photo> {
  photos = in_order(wedding.catalog.photos.filter(it => not wedding.is_vetoed(it)))
  var draft = wedding.blank_draft(photos)
  draft.add_best(draft.all_photos().filter(at => wedding.is_must_have(photos[at])))
  draft.room.picks.map(at => photos[at])
}

// Compares the album with every other whose must-haves are the first ones or their twins.
fn check_twins(wedding: Wedding) {
  (picked, first) = (wedding.picked(), first_must_haves(wedding))
  expect first.all(it => picked.any(other => are_twins(it, other, wedding)))

  wanted = wedding.catalog.photos.filter(it => wedding.is_must_have(it))
  rivals = wedding.albums_where(photos => {
    kept = photos.filter(it => wanted.has(it))
    kept.size == first.size
      and first.all(it => kept.any(other => are_twins(it, other, wedding)))
      and not wanted.any(it => not kept.has(it) and wedding.allows(kept + [it]))
  })

  for rival in rivals {
    expect wedding.missed_by(picked) <= wedding.missed_by(rival)
    if wedding.missed_by(picked) == wedding.missed_by(rival) and first.all(it => rival.has(it)) {
      expect first.all(it => picked.has(it))
    }
  }
}

test "another choice of must-have is taken just if it shows more guests, and costs no partner any" (
  seed: u64,
) {
  set_time_limit(120s)
  var rng = random.new(seed)
  for _ in 0..3 {
    check_twins(draw_wedding(4 + rng.below(5), [none, :must_have], edit rng))
  }
}
