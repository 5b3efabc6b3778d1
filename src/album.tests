import random
import ./catalog { Orientation }
import ./model { chapter_at, in_order, pages_for, Wedding }
import ./samples { ballot, chapter_from, draw_ballot, draw_wedding, guests_named, photo, Sketch }

fn Album.ids(self) -> List<Text> { @slots.map(slot => slot.photo.id) }

test "with no photos, everything that was asked for is reported" {
  album = make(Catalog { photos: [], required_guests: ["Gran"] }, 2, [ballot([], ["rings"])])
  expect album == Album { slots: [], missing_guests: ["Gran"], missing_must_haves: ["rings"] }
}

test "a veto beats a must-have, a required guest and every favorite" {
  catalog = Catalog {
    photos: [photo("gran", 0, people: ["Gran"]), photo("cake", 1)],
    required_guests: ["Gran"],
  }

  album = make(catalog, 9, [ballot([], vetoes: ["gran"]), ballot([], ["gran"]), ballot(["gran"])])
  expect album.ids() == ["cake"]
  expect album.missing_guests == ["Gran"] and album.missing_must_haves == ["gran"]
}

test "a veto leaves the photo's near duplicates in the running" {
  photos = [photo("blink", 0, group: "g"), photo("smile", 1, group: "g")]
  expect make(Catalog { photos }, 9, [ballot([], vetoes: ["blink"])]).ids() == ["smile"]
}

test "of two must-haves that are near duplicates, one goes in and the other is reported" {
  photos = [photo("a", 0, group: "g"), photo("b", 1, group: "g")]
  album = make(Catalog { photos }, 9, [ballot([], ["a"]), ballot([], ["b"]), ballot(["b"])])
  expect album.ids() == ["b"] and album.missing_must_haves == ["a"]
}

test "photos go in order of time, and then of id" {
  photos = [photo("late", 9), photo("b", 5), photo("a", 5), photo("early", -1)]
  expect make(Catalog { photos }, 9, []).ids() == ["early", "a", "b", "late"]
}

test "the order of the photos and of the ballots makes no difference" (sketch: Sketch) {
  wedding = sketch.wedding()
  var backward = copy wedding
  backward.catalog.photos.reverse()
  backward.ballots.reverse()
  expect backward.album() == wedding.album()
}

test "the album is the same whichever partner a veto came from" (sketch: Sketch) {
  wedding = sketch.wedding()
  var swapped = copy wedding.ballots
  for photo in wedding.catalog.photos {
    (first, second) = (swapped[0].marks.get(photo.id), swapped[1].marks.get(photo.id))
    if first == :veto or second == :veto {
      swapped[0].apply(Map.of_pairs([(photo.id, second)]))
      swapped[1].apply(Map.of_pairs([(photo.id, first)]))
    }
  }

  expect Wedding { ..wedding, ballots: swapped }.album() == wedding.album()
}

test "a group photo gives way to its near duplicate, if only that has a required guest" {
  photos = [
    photo("aunts", 0, people: ["Di", "Flo"], group: "g"),
    photo("gran", 1, people: ["Gran"], group: "g"),
    photo("di", 2, people: ["Di"]),
    photo("flo", 3, people: ["Flo"]),
  ]

  catalog = Catalog { photos, required_guests: ["Di", "Flo", "Gran", "Uncle Al"] }
  album = make(catalog, 3, [ballot(["aunts"])])
  expect album.ids() == ["gran", "di", "flo"] and album.missing_guests == ["Uncle Al"]
}

test "two halves of the family get the two pages, and not the largest photo" {
  photos = [
    photo("middle", 0, people: ["b", "c", "d", "e"]),
    photo("hers", 1, people: ["a", "b", "c"]),
    photo("his", 2, people: ["d", "e", "f"]),
  ]

  catalog = Catalog { photos, required_guests: ["a", "b", "c", "d", "e", "f"] }
  expect make(catalog, 2, []).ids() == ["hers", "his"]
}

test "Gran isn't left out of an album with pages to spare, however many guests have fewer photos" {
  others = guests_named("guest ", 12)
  var photos: List<Photo> = [
    photo("aunts", 0, people: ["Di", "Flo"], group: "g"),
    photo("di", 2, people: ["Di"]),
    photo("flo", 3, people: ["Flo"]),
  ]

  for i in 0..4 {
    photos.push(photo("gran-{i}", 1, people: ["Gran"], group: "g"))
  }

  for guest in others {
    for i in 0..3 {
      photos.push(photo("{guest}-{i}", 4, people: [guest], group: guest))
    }
  }

  catalog = Catalog { photos, required_guests: others + ["Di", "Flo", "Gran"] }
  expect make(catalog, 200, []).missing_guests == []
}

test "making room for Gran doesn't give every other page to the larger side of the family" {
  photos = [
    photo("aunts", 0, people: ["Di", "Flo"], group: "g"),
    photo("gran", 1, people: ["Gran"], group: "g"),
    photo("di", 2, people: ["Di"]),
    photo("flo", 3, people: ["Flo"]),
    photo("hers-1", 4, people: ["Al"]),
    photo("his-1", 5, people: ["Al"]),
    photo("hers-2", 6, people: ["Jo"]),
    photo("his-2", 7, people: ["Jo"]),
  ]

  catalog = Catalog { photos, required_guests: ["Di", "Flo", "Gran", "Al", "Jo"] }
  ballots =
    List.filled(3, ballot(["hers-1", "hers-2"])) + List.filled(2, ballot(["his-1", "his-2"]))
  album = make(catalog, 5, ballots)
  expect album.missing_guests == [] and album.ids().count(id => id.starts_with("his")) == 1
}

fn check_fewest_missed(wedding: Wedding) {
  picked = wedding.picked()
  must_haves = picked.filter(it => wedding.is_must_have(it))
  for rival in wedding.albums_where(photos => must_haves.all(it => photos.has(it))) {
    expect wedding.missed_by(picked) <= wedding.missed_by(rival)
  }
}

test "no album with the same must-haves shows more of the required guests" (sketch: Sketch) {
  set_time_limit(120s)
  check_fewest_missed(sketch.wedding())
}

// Generated weddings seldom have the tight fit that makes the search matter, and these often do.
test "nor does any, when ten guests compete for three pages" (seed: u64) {
  set_time_limit(120s)
  var rng = random.new(seed)
  guests = guests_named("guest ", 10)
  photos = List.filled_by(8, i => {
    orientation: Orientation = if rng.below(3) == 0 { :portrait } else { :landscape }
    group = "g{rng.below(6)}"
    photo("p{i}", i, orientation, guests.filter(_ => rng.below(10) < 3), group)
  })

  catalog = Catalog { photos, required_guests: guests }
  check_fewest_missed(Wedding { catalog, page_count: 3 })
  thirds = [chapter_from(0), chapter_from(3), chapter_from(6)]
  check_fewest_missed(Wedding { catalog, page_count: 3, chapters: thirds })
  one_spread_each = [chapter_from(0, 1, 1), chapter_from(5, 1, 1)]
  check_fewest_missed(Wedding { catalog, page_count: 9, chapters: one_spread_each })
}

// Each eight of these guests are a family, who are in four groups of near duplicates. The first
// photos of those groups show them all, and the other photos are of any of them.
fn family_photos(guests: [Name], edit rng: random.Rng) -> List<Photo> {
  var photos = List<Photo>()
  for family, members in guests.chunks(8) {
    for number, pair in members.chunks(2) {
      group = "{family}-{number}"
      for i in 0..2 + rng.below(4) {
        orientation: Orientation = if rng.below(3) == 0 { :portrait } else { :landscape }
        people = if i == 0 { copy pair } else { members.filter(_ => rng.below(10) < 3) }
        for frame in 0..1 + rng.below(3) {
          photos.push(photo("{group}-{i}-{frame}", rng.below(600), orientation, people, group))
        }
      }
    }
  }

  photos
}

// These weddings are too large to try every album, so each is built around one that shows everyone.
test "given the pages, every required guest is shown if any album shows them all" (seed: u64) {
  set_time_limit(120s)
  var rng = random.new(seed)
  families = 1 + rng.below(25)
  guests = guests_named("guest ", 8 * families)
  catalog = Catalog { photos: family_photos(guests, edit rng), required_guests: guests }
  expect make(catalog, 4 * families, []).missing_guests == []
}

// Each guest is alone in their photos, which are in up to three chapters. Their first ones fill
// every chapter's spreads but for two pages. The search isn't exhaustive, so the weddings are fixed
// ones.
test "guests move to other chapters, to make room in one that has all its spreads" {
  set_time_limit(120s)
  var rng = random.new(u64(each(0..50))), photos = List<Photo>()
  (chapter_count, spreads) = (2 + rng.below(15), 1 + rng.below(5))
  guests = guests_named("guest ", 2 * spreads * chapter_count - 2)
  for i, guest in guests {
    for pose in 0..1 + rng.below(3) {
      hour = if pose == 0 { i % chapter_count } else { rng.below(chapter_count) }
      (minute, group) = (60 * hour + rng.below(60), "{i}-{pose}")
      for frame in 0..1 + rng.below(3) {
        photos.push(photo("{group}-{frame}", minute, people: [guest], group: group))
      }
    }
  }

  chapters = List.filled_by(chapter_count, hour => chapter_from(60 * hour, max_spreads: spreads))
  expect make(Catalog { photos, required_guests: guests }, 200, [], chapters).missing_guests == []
}

// Each side of the family likes its own frame of every cousin, and has no view on the other guests.
test "the sides share the album by their numbers, however the required guests got in" (seed: u64) {
  set_time_limit(120s)
  var rng = random.new(seed)
  families = rng.below(4)
  guests = guests_named("guest ", 8 * families)
  var photos = family_photos(guests, edit rng), ballots = List<Ballot>()

  cousins = guests_named("cousin ", 1 + rng.below(12))
  sizes = List.filled_by(2 + rng.below(2), _ => 1 + rng.below(5))
  for side, size in sizes {
    liked = cousins.map(it => photo("side {side}: {it}", rng.below(600), people: [it], group: it))
    photos.extend(liked)
    ballots.grow_by(size, ballot(liked.map(it => it.id[..])))
  }

  required_guests = cousins + guests
  ids = make(Catalog { photos, required_guests }, cousins.size + 4 * families, ballots).ids()
  shares = List.filled_by(sizes.size, side => ids.count(id => id.starts_with("side {side}")))
  expect shares.sum() == cousins.size

  // No side's last photo would be worth more to another side.
  for a in 0..sizes.size {
    for b in 0..sizes.size { expect sizes[a] * (shares[b] + 1) >= sizes[b] * shares[a] }
  }
}

test "when their must-haves don't all fit, the partners get equal numbers, whatever anyone likes" (
  seed: u64,
) {
  set_time_limit(120s)
  var rng = random.new(seed)
  guests = guests_named("guest ", 6)
  photos = List.filled_by(2 + rng.below(20), i => {
    photo("p{i}", rng.below(10), people: guests.filter(_ => rng.below(4) == 0))
  })

  catalog = Catalog { photos, required_guests: guests.filter(_ => rng.below(2) == 0) }
  couple = List.filled_by(2, _ => draw_ballot(photos, [none, :favorite, :must_have], edit rng))
  relatives = List.filled_by(rng.below(4), _ => draw_ballot(photos, [none, :favorite], edit rng))
  wanted = couple.map(partner => partner.must_haves())
  for page_count in 1..Set.of(wanted[0] + wanted[1]).size {
    ids = make(catalog, page_count, couple + relatives).ids()
    got = wanted.map(theirs => ids.count(id => theirs.has(id)))
    for (one, other) in [(0, 1), (1, 0)] {
      expect got[one] >= got[other] - 1 or got[one] == wanted[one].size
    }
  }
}

test "a departed partner's must-haves take their turn with the couple's" {
  ids = ["a1", "a2", "a3", "b1", "b2", "b3", "d1", "d2", "d3"]
  ballots = [ballot(ids[3..], ids[..3]), ballot([], ids[3..6]), ballot([], ids[6..])]
  picked = make(Catalog { photos: ids.map(id => photo(id, 0)) }, 6, ballots).ids()
  for partner in ["a", "b", "d"] { expect picked.count(id => id.starts_with(partner)) == 2 }
}

test "a photo is left out only if it's vetoed or can't go in, and a must-have only for other must-haves" (
  sketch: Sketch,
) {
  wedding = sketch.wedding()
  album = wedding.album()
  picked = album.slots.map(slot => slot.photo)
  must_haves = picked.filter(it => wedding.is_must_have(it))
  expect wedding.allows(picked)
  for left_out in wedding.catalog.photos.filter(it => not picked.has(it)) {
    others = if album.missing_must_haves.has(left_out.id) { must_haves } else { picked }
    expect not wedding.allows(others + [left_out])
  }
}

test "a slot's alternates are the best three, by what they'd add without its photo" {
  photos = [
    photo("plain", 0),
    photo("also-plain", 1),
    photo("liked", 2),
    photo("gran", 3, people: ["Gran"], group: "g"),
    photo("gran-2", 4, people: ["Gran"], group: "g"),
    photo("loved", 5),
    photo("tall", 6, :portrait),
    photo("vetoed", 7, people: ["Gran"]),
  ]

  ballots = [
    ballot(["gran", "loved", "tall"], vetoes: ["vetoed"]),
    ballot(["liked", "loved", "tall"]),
  ]
  album = make(Catalog { photos, required_guests: ["Gran"] }, 1, ballots)
  expect album.ids() == ["gran"] and album.slots[0].alternates == ["gran-2", "loved", "liked"]
}

test "a partner's favorites don't push her must-haves down the alternates" {
  photos = [photo("his", 0), photo("hers", 1), photo("his-2", 2), photo("hers-2", 3)]
  ballots = [
    ballot(["his", "his-2"], ["hers", "hers-2"]),
    ballot([], ["his", "his-2"]),
    ballot(["his", "hers"]),
  ]

  album = make(Catalog { photos }, 2, ballots)
  expect album.ids() == ["his", "hers"] and album.slots[1].alternates == ["hers-2", "his-2"]
}

test "the alternates are photos that could be swapped in with nothing else moving" (
  sketch: Sketch,
) {
  wedding = sketch.wedding()
  album = wedding.album()
  for i, slot in album.slots {
    possible = wedding.catalog.photos.filter(other => {
      var swapped = album.slots.map(it => it.photo)
      swapped[i] = other
      not album.ids().has(other.id)
        and other.orientation == slot.photo.orientation
        and chapter_at(other, wedding.chapters) == chapter_at(slot.photo, wedding.chapters)
        and swapped == in_order(swapped)
        and wedding.allows(swapped)
    })

    expect Set.of(slot.alternates).size == min(possible.size, 3)
    expect slot.alternates.all(id => possible.any(it => it.id == id))
  }
}

test "a slot's alternates come from its own chapter" {
  catalog = Catalog { photos: [photo("a", 0), photo("b", 1), photo("c", 2), photo("d", 3)] }
  album = make(catalog, 1, [ballot(["b"])], [chapter_from(0), chapter_from(1), chapter_from(3)])
  expect album.ids() == ["b"] and album.slots[0].alternates == ["c"]
}

test "the cover is the first choice that's listed, not vetoed and no near duplicate of the pages" (
  sketch: Sketch,
) {
  (wedding, choices) = (sketch.wedding(), sketch.cover_choices())
  (catalog, plain) = (wedding.catalog, wedding.album())
  listed = choices.flat_map(id => catalog.photos.filter(it => it.id == id))
  usable = listed.filter(choice => {
    // The cover takes no page, so these are given all the pages that they could need.
    whole = catalog.photos.filter(it => it == choice or plain.ids().has(it.id))
    Wedding { ..wedding, page_count: whole.size, chapters: [] }.allows(whole)
  })

  expect wedding.album(choices)
    == Album { ..plain, cover: if choices.is_empty() { none } else { some(usable.first()) } }
}

test "a must-have that's only on the cover is reported, and its group stays among the alternates" {
  photos = [photo("a", 0), photo("k1", 1, group: "k"), photo("k2", 2, group: "k")]
  album = make(Catalog { photos }, 1, [ballot([], ["a", "k2"]), ballot(["a"])], [], ["k2"])
  expect album.ids() == ["a"] and album.slots[0].alternates == ["k2", "k1"]
  expect album.cover == some(some(photos[2])) and album.missing_must_haves == ["k2"]
}

// ## Guests that the album has room for

// Each shows one to `most` of these guests, in the ten hours from minute `from`.
fn candids(guests: [Name], count: Size, most: Int, from: Int, edit rng: random.Rng) -> List<Photo> {
  List.filled_by(count, i => {
    people = rng.sample(guests, 1 + rng.below(most))
    photo("candid {from}-{i}", from + rng.below(600), people: people)
  })
}

test "sixty guests who each have a landscape and a portrait fit on thirty pages" {
  set_time_limit(120s)
  guests = guests_named("g", 60)
  var photos = List<Photo>()
  for i, guest in guests {
    photos.push(photo("l{i}", 2 * i, people: [guest]))
    photos.push(photo("p{i}", 2 * i + 1, :portrait, [guest]))
  }

  catalog = Catalog { photos, required_guests: guests }
  expect make(catalog, each(30, 33, 40, 49), []).missing_guests == []
}

test "twenty guests who each have one portrait among eight landscapes fit on twelve pages" {
  set_time_limit(120s)
  var rng = random.new(u64(each(0..20))), photos = List<Photo>()
  guests = guests_named("g", 20)
  for guest in guests {
    for i in 0..9 {
      orientation: Orientation = if i == 0 { :portrait } else { :landscape }
      photos.push(photo("{guest}-{i}", rng.below(600), orientation, [guest]))
    }
  }

  expect make(Catalog { photos, required_guests: guests }, 12, []).missing_guests == []
}

test "eighty guests at ten tables fit on thirteen pages, among 500 candids" {
  set_time_limit(120s)
  var rng = random.new(u64(each(0..20)))
  guests = guests_named("g", 80)
  var photos = candids(guests, 500, 8, 0, edit rng)
  for i, seated in guests.chunks(8) {
    photos.push(photo("table {i}", rng.below(600), people: seated))
  }

  expect make(Catalog { photos, required_guests: guests }, 13, []).missing_guests == []
}

// The wedding is built around an album that shows each guest once. No other photo shows more guests
// than that album's do, and the others' orientations needn't match.
test "with a quarter of the pages to spare, every required guest is shown" (seed: u64) {
  set_time_limit(120s)
  var rng = random.new(seed), photos = List<Photo>()
  (per_photo, portrait_odds) = (1 + rng.below(8), rng.below(4))
  guests = guests_named("g", per_photo * (8 + rng.below(12)))
  for i, people in guests.chunks(per_photo) {
    orientation: Orientation = if rng.below(3) < portrait_odds { :portrait } else { :landscape }
    photos.push(photo("planned {i}", rng.below(600), orientation, people))
  }

  page_count = (4 * pages_for(in_order(photos))).ceil_div(3)
  other_odds = rng.below(3)
  for other in candids(guests, rng.below(8 * guests.size), per_photo, 0, edit rng) {
    orientation: Orientation = if rng.below(4) < other_odds { :portrait } else { :landscape }
    photos.push(Photo { ..other, orientation })
  }

  expect make(Catalog { photos, required_guests: guests }, page_count, []).missing_guests == []
}

// k1 and k2 are near duplicates, and only k2 shows Gran.
fn gran_in_k2() -> List<Photo> {
  [
    photo("k1", 0, people: ["Al", "Di"], group: "k"),
    photo("k2", 1, people: ["Gran"], group: "k"),
    photo("x", 2, people: ["Al", "Di"]),
  ]
}

test "a crowded party doesn't cost Gran her place in the vows, wherever she's listed" {
  set_time_limit(120s)
  var rng = random.new(0)
  crowd = guests_named("g", 200)
  (page_count, is_first) = each((60, false), (60, true), (200, false))
  catalog = Catalog {
    photos: gran_in_k2() + candids(crowd, 3_000, 12, 600, edit rng),
    required_guests: if is_first {
      ["Gran"] + crowd + ["Al", "Di"]
    } else {
      crowd + ["Al", "Di", "Gran"]
    },
  }

  album = make(catalog, page_count, [], [chapter_from(0), chapter_from(600, max_spreads: 5)])
  expect album.ids().filter(id => not id.starts_with("candid")) == ["k2", "x"]
  expect album.missing_guests.all(guest => crowd.has(guest))
}

// The families' chapter comes between two crowded ones, and has room for all of their guests. Some
// of those may be in the crowds' photos too.
test "full chapters cost no guest in a chapter that has room" (seed: u64) {
  set_time_limit(120s)
  var rng = random.new(seed)
  families = 1 + rng.below(12)
  own = guests_named("guest ", 8 * families)
  var photos = family_photos(own, edit rng), required_guests = copy own
  for from in [-600, 600] {
    crowd = guests_named("{from}: ", 120)
    wanderers = rng.sample(own, 4 * rng.below(2))
    photos.append(candids(crowd + wanderers, 400, 6, from, edit rng))
    required_guests.extend(crowd)
  }

  rng.shuffle(edit required_guests)
  chapters = [
    chapter_from(-600, max_spreads: 1 + rng.below(5)),
    chapter_from(0, max_spreads: if rng.below(2) == 0 { none } else { 2 * families }),
    chapter_from(600, max_spreads: 1 + rng.below(5)),
  ]

  missing = make(Catalog { photos, required_guests }, 200, [], chapters).missing_guests
  expect not missing.is_empty() and missing.filter(guest => own.has(guest)) == []
}

// ## Photos that no guest needs

// u and v show all of t's guests.
fn groups_and_dance() -> Catalog {
  photos = [
    photo("t", 0, people: ["A", "B", "C", "D"]),
    photo("u", 1, people: ["A", "B", "E"]),
    photo("v", 2, people: ["C", "D", "F"]),
    photo("dance", 3),
  ]

  Catalog { photos, required_guests: ["A", "B", "C", "D", "E", "F"] }
}

test "a group photo that no guest needs doesn't cost a chapter" {
  ballots: List<Ballot> = if each(true, false) { [ballot(["dance"])] } else { [] }
  album = make(groups_and_dance(), 4, ballots, [chapter_from(0), chapter_from(3)])
  expect album.ids() == ["u", "v", "dance"] and album.slots.map(slot => slot.page) == [1, 2, 3]
  expect album.missing_guests == [] and album.short_chapters == []
}

test "a group photo that no guest needs competes with the favorites, unless it's a must-have" {
  (catalog, cy) = (groups_and_dance(), ballot(["dance"]))
  expect make(catalog, 3, [cy]).ids() == ["u", "v", "dance"]
  expect make(catalog, 4, [cy]).ids() == ["t", "u", "v", "dance"]
  expect make(catalog, 3, [ballot([], ["t"]), cy]).ids() == ["t", "u", "v"]
  expect make(catalog, 3, [ballot(["t"]), ballot(["t"]), cy]).ids() == ["t", "u", "v"]
}

test "so does one whose guests turn out to be in the favorites" {
  photos = [
    photo("both", 0, people: ["A", "B"]),
    photo("a", 1, people: ["A"]),
    photo("b", 2, people: ["B"]),
    photo("dance", 3),
  ]

  ballots = [ballot(["a", "dance"]), ballot(["a"]), ballot(["b"]), ballot(["b"])]
  album = make(Catalog { photos, required_guests: ["A", "B"] }, 3, ballots)
  expect album.ids() == ["a", "b", "dance"]
}

test "a guest's only photo in the album stays, though a favorite that's left out shows them too" {
  photos = [
    photo("f", 0, people: ["C"]),
    photo("t", 1, people: ["A", "B", "C"]),
    photo("u", 2, people: ["A", "D"]),
    photo("v", 3, people: ["B", "E"]),
  ]

  album = make(Catalog { photos, required_guests: ["A", "B", "C", "D", "E"] }, 3, [ballot(["f"])])
  expect album.ids() == ["t", "u", "v"] and album.slots[0].alternates == ["f"]
  expect album.missing_guests == [] and album.missing_must_haves == []
}

test "if a guest needs just one of two photos, the one that's worth less goes" {
  photos = [
    photo("s", 0, people: ["A", "B", "C", "X"]),
    photo("t", 1, people: ["D", "E", "F", "X"]),
    photo("u", 2, people: ["A", "D", "P"]),
    photo("v", 3, people: ["B", "E", "Q"]),
    photo("w", 4, people: ["C", "F", "R"]),
    photo("dance", 5),
  ]

  catalog = Catalog { photos, required_guests: ["A", "B", "C", "D", "E", "F", "P", "Q", "R", "X"] }
  liked = each("s", "t")
  album = make(catalog, 5, [ballot(["dance"]), ballot([liked])])
  expect album.ids() == [liked, "u", "v", "w", "dance"]
  expect album.missing_guests == [] and album.missing_must_haves == []
}

test "a photo that a chapter no longer needs gives way to a near duplicate that's a favorite" {
  photos = [photo("k1", 0, group: "k"), photo("k2", 1, people: ["Al"], group: "k"), photo("a", 2)]

  chapters = [chapter_from(0, 0), chapter_from(1)]
  expect make(Catalog { photos }, 9, [ballot(["k1"])], chapters).ids() == ["k1", "a"]
}

// k2 takes the group in its chapter's turn, which releases Gran's other photo. In the end nothing
// needs k2, and the first chapter needs k1.
test "once a pick is released, a photo that nothing needs gives way to a short chapter too" {
  photos = [
    photo("k1", 0, group: "k"),
    photo("gran", 1, people: ["Gran"]),
    photo("dance", 2),
    photo("k2", 3, people: ["Gran"], group: "k"),
  ]

  chapters = [chapter_from(0, min_photos: 2), chapter_from(2)]
  album = make(Catalog { photos, required_guests: ["Gran"] }, 4, [], chapters)
  expect album.ids() == ["k1", "gran", "dance"] and album.short_chapters == []
}

// Tries each photo that's left out in the place of each pick that nothing needs.
fn check_unneeded(wedding: Wedding) {
  (photos, picked) = (wedding.catalog.photos, wedding.picked())
  is_plain = photos.all(it => it.orientation == :landscape and it.duplicate_group is none)
  for pick in picked.filter(it => not wedding.is_must_have(it)) {
    others = picked.filter(it => it != pick)
    if wedding.missed_by(others) > wedding.missed_by(picked)
        or wedding.chapter_needs(pick, others) {
      continue
    }

    for rival in photos.filter(it => not picked.has(it) and wedding.allows(others + [it])) {
      expect wedding.is_chosen(pick) or not wedding.is_chosen(rival)

      // A chapter's turn may have taken a group or half a page that another chapter could have
      // used.
      if is_plain { expect not wedding.chapter_needs(rival, others) }
    }
  }
}

test "a photo that nothing needs keeps out no short chapter, nor a favorite unless it's one too" (
  sketch: Sketch,
  seed: u64,
) {
  set_time_limit(120s)
  check_unneeded(sketch.wedding())
  var rng = random.new(seed)
  for _ in 0..5 {
    check_unneeded(draw_wedding(6 + rng.below(14), [none, none, :favorite], edit rng))
  }
}

// ## Must-haves that are near duplicates

test "of near duplicates that the same partners must have, the one that costs no guest goes in" {
  catalog = Catalog { photos: gran_in_k2(), required_guests: ["Al", "Di", "Gran"] }
  album = make(catalog, 10, List.filled(each(1, 2), ballot([], ["k1", "k2"])))
  expect album.ids() == ["k2", "x"]
  expect album.missing_guests == [] and album.missing_must_haves == ["k1"]
}

test "a must-have doesn't give way to a near duplicate that its partners didn't all insist on" {
  catalog = Catalog { photos: gran_in_k2(), required_guests: ["Al", "Di", "Gran"] }
  (ann, bo) = each(
    (ballot([], ["k1"]), ballot([])),
    (ballot([], ["k1"]), ballot([], ["k2"])),
    (ballot([], ["k1", "k2"]), ballot([], ["k1"])),
  )

  album = make(catalog, 10, [ann, bo])
  expect album.ids() == ["k1", "x"] and album.missing_guests == ["Gran"]
}

test "nor to one that would cost another must-have" {
  photos = [
    photo("k1", 0, :portrait, ["Al", "Di"], "k"),
    photo("rings", 1, :portrait),
    photo("k2", 2, people: ["Gran"], group: "k"),
    photo("kiss", 3, people: ["Al", "Di"]),
  ]

  catalog = Catalog { photos, required_guests: ["Al", "Di", "Gran"] }
  ann = ballot([], ["k1", "k2", "rings", "kiss"])
  expect make(catalog, 2, [ann, ballot(["k1"])]).ids() == ["k1", "rings", "kiss"]
  expect make(catalog, 3, [ann, ballot(["k1"])]).ids() == ["rings", "k2", "kiss"]
}

test "the room that a smaller one frees goes to another must-have, and not to a favorite" {
  photos = [
    photo("k1", 0, :landscape, ["Al", "Di", "Ed"], "k"),
    photo("k2", 1, :portrait, ["Al", "Gran"], "k"),
    photo("rings", 2, :portrait, ["Di", "Ed"]),
    photo("toast", 3, :portrait, ["Di", "Ed"]),
  ]

  catalog = Catalog { photos, required_guests: ["Al", "Di", "Ed", "Gran"] }
  album = make(catalog, 1, [ballot([], ["k1", "k2", "rings"]), ballot(["toast"])])
  expect album.ids() == ["k2", "rings"]
  expect album.missing_guests == [] and album.missing_must_haves == ["k1"]
}

// Whether two photos are near duplicates that just the same partners must have, or are one photo.
fn are_twins(a: Photo, b: Photo, wedding: Wedding) -> Bool {
  (a == b or (a.duplicate_group is not none and a.duplicate_group == b.duplicate_group))
    and wedding.insisting_on(a) == wedding.insisting_on(b)
}

// The must-haves that go in one at a time by the steps of picking, which draft.tests checks.
fn first_must_haves(wedding: Wedding) -> List<Photo> {
  photos = in_order(wedding.catalog.photos.filter(it => not wedding.is_vetoed(it)))
  var draft = wedding.blank_draft(photos)
  draft.add_best(draft.all_photos().filter(at => wedding.is_must_have(photos[at])))
  draft.room.picks.map(at => photos[at])
}

// Compares the album with every other whose must-haves are the first ones or their twins.
fn check_twins(wedding: Wedding) {
  (picked, first) = (wedding.picked(), first_must_haves(wedding))
  expect first.all(it => picked.any(other => are_twins(it, other, wedding)))

  wanted = wedding.catalog.photos.filter(it => wedding.is_must_have(it))
  rivals = wedding.albums_where(photos => {
    kept = photos.filter(it => wanted.has(it))
    kept.size == first.size
      and first.all(it => kept.any(other => are_twins(it, other, wedding)))
      and not wanted.any(it => not kept.has(it) and wedding.allows(kept + [it]))
  })

  for rival in rivals {
    expect wedding.missed_by(picked) <= wedding.missed_by(rival)
    if wedding.missed_by(picked) == wedding.missed_by(rival) and first.all(it => rival.has(it)) {
      expect first.all(it => picked.has(it))
    }
  }
}

test "another choice of must-have is taken just if it shows more guests, and costs no partner any" (
  seed: u64,
) {
  set_time_limit(120s)
  var rng = random.new(seed)
  for _ in 0..3 {
    check_twins(draw_wedding(4 + rng.below(5), [none, :must_have], edit rng))
  }
}

// There are too many choices to try every album. A family's second photo has to go in if it's the
// only one of their gran, and otherwise the first stays.
test "at a large wedding, just the must-haves that cost a guest are changed" (seed: u64) {
  set_time_limit(120s)
  var rng = random.new(seed), photos = List<Photo>(), guests = List<Name>()
  is_only_photo = List.filled_by(20 + rng.below(20), _ => rng.below(2) == 0)
  for i, is_only in is_only_photo {
    people: List<Name> = ["Al {i}", "Di {i}", "Gran {i}"]
    for (id, shown) in [("first {i}", people[..2]), ("second {i}", people[2..])] {
      photos.push(photo(id, rng.below(600), people: shown, group: "{i}"))
    }

    photos.push(photo("couple {i}", rng.below(600), people: people[..2]))
    if not is_only {
      photos.push(photo("gran {i}", rng.below(600), people: people[2..]))
    }

    guests.extend(people)
  }

  grouped = photos.filter(it => it.duplicate_group is not none)
  ann = ballot([], grouped.map(it => it.id[..]))
  album = make(Catalog { photos, required_guests: guests }, 2 * is_only_photo.size, [ann])
  expect album.missing_guests == []
  for i, is_only in is_only_photo { expect album.ids().has("second {i}") == is_only }
}

test "a crowded party doesn't keep that choice from being made in the vows" {
  set_time_limit(120s)
  var rng = random.new(0)
  crowd = guests_named("g", 200)
  photos = gran_in_k2() + candids(crowd, 1_000, 6, 600, edit rng)
  catalog = Catalog { photos, required_guests: crowd + ["Al", "Di", "Gran"] }
  chapters = [chapter_from(0), chapter_from(600, max_spreads: 5)]
  album = make(catalog, 60, [ballot([], ["k1", "k2"])], chapters)
  expect album.ids().first_items(2) == ["k2", "x"]
}
