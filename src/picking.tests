// The required guests that an album shows.
import random
import ./album { make }
import ./ballot as marks { Ballot }
import ./catalog { Catalog, Name, Orientation, Photo }
import ./model { ids_in, in_order, pages_for, Wedding }
import ./samples { ballot, candids, chapter_from, gran_in_k2, guests_named, photo, Sketch }

// ## Small weddings, where every album can be tried

test "a group photo gives way to its near duplicate, if only that has a required guest" {
  photos = [
    photo("aunts", 0, people: ["Di", "Flo"], group: "g"),
    photo("gran", 1, people: ["Gran"], group: "g"),
    photo("di", 2, people: ["Di"]),
    photo("flo", 3, people: ["Flo"]),
  ]

  catalog = Catalog { photos, required_guests: ["Di", "Flo", "Gran", "Uncle Al"] }
  album = make(catalog, 3, [ballot(["aunts"])])
  expect ids_in(album) == ["gran", "di", "flo"] and album.missing_guests == ["Uncle Al"]
}

test "two halves of the family get the two pages, and not the largest photo" {
  photos = [
    photo("middle", 0, people: ["b", "c", "d", "e"]),
    photo("hers", 1, people: ["a", "b", "c"]),
    photo("his", 2, people: ["d", "e", "f"]),
  ]

  catalog = Catalog { photos, required_guests: ["a", "b", "c", "d", "e", "f"] }
  expect ids_in(make(catalog, 2, [])) == ["hers", "his"]
}

fn check_fewest_missed(wedding: Wedding) {
  picked = wedding.picked()
  must_haves = picked.filter(it => wedding.is_must_have(it))
  for rival in wedding.albums_where(photos => must_haves.all(it => photos.has(it))) {
    expect wedding.missed_by(picked) <= wedding.missed_by(rival)
  }
}

test "no album with the same must-haves shows more of the required guests" (sketch: Sketch) {
  set_time_limit(120s)
  check_fewest_missed(sketch.wedding())
}

// Generated weddings seldom have the tight fit that makes the search matter, and these often do.
test "nor does any, when ten guests compete for three pages" (seed: u64) {
  set_time_limit(120s)
  var rng = random.new(seed)
  guests = guests_named("guest ", 10)
  photos = List.filled_by(8, i => {
    orientation: Orientation = if rng.below(3) == 0 { :portrait } else { :landscape }
    group = "g{rng.below(6)}"
    photo("p{i}", i, orientation, guests.filter(_ => rng.below(10) < 3), group)
  })

  catalog = Catalog { photos, required_guests: guests }
  check_fewest_missed(Wedding { catalog, page_count: 3 })
  thirds = [chapter_from(0), chapter_from(3), chapter_from(6)]
  check_fewest_missed(Wedding { catalog, page_count: 3, chapters: thirds })
  one_spread_each = [chapter_from(0, 1, 1), chapter_from(5, 1, 1)]
  check_fewest_missed(Wedding { catalog, page_count: 9, chapters: one_spread_each })
}

// ## Larger weddings that have room for everyone

test "Gran isn't left out of an album with pages to spare, however many guests have fewer photos" {
  others = guests_named("guest ", 12)
  var photos: List<Photo> = [
    photo("aunts", 0, people: ["Di", "Flo"], group: "g"),
    photo("di", 2, people: ["Di"]),
    photo("flo", 3, people: ["Flo"]),
  ]

  for i in 0..4 {
    photos.push(photo("gran-{i}", 1, people: ["Gran"], group: "g"))
  }

  for guest in others {
    for i in 0..3 {
      photos.push(photo("{guest}-{i}", 4, people: [guest], group: guest))
    }
  }

  catalog = Catalog { photos, required_guests: others + ["Di", "Flo", "Gran"] }
  expect make(catalog, 200, []).missing_guests == []
}

test "sixty guests who each have a landscape and a portrait fit on thirty pages" {
  set_time_limit(120s)
  guests = guests_named("g", 60)
  var photos = List<Photo>()
  for i, guest in guests {
    photos.push(photo("l{i}", 2 * i, people: [guest]))
    photos.push(photo("p{i}", 2 * i + 1, :portrait, [guest]))
  }

  catalog = Catalog { photos, required_guests: guests }
  expect make(catalog, each(30, 33, 40, 49), []).missing_guests == []
}

test "twenty guests who each have one portrait among eight landscapes fit on twelve pages" {
  set_time_limit(120s)
  var rng = random.new(u64(each(0..20))), photos = List<Photo>()
  guests = guests_named("g", 20)
  for guest in guests {
    for i in 0..9 {
      orientation: Orientation = if i == 0 { :portrait } else { :landscape }
      photos.push(photo("{guest}-{i}", rng.below(600), orientation, [guest]))
    }
  }

  expect make(Catalog { photos, required_guests: guests }, 12, []).missing_guests == []
}

test "eighty guests at ten tables fit on thirteen pages, among 500 candids" {
  set_time_limit(120s)
  var rng = random.new(u64(each(0..20)))
  guests = guests_named("g", 80)
  var photos = candids(guests, 500, 8, 0, edit rng)
  for i, seated in guests.chunks(8) {
    photos.push(photo("table {i}", rng.below(600), people: seated))
  }

  expect make(Catalog { photos, required_guests: guests }, 13, []).missing_guests == []
}

// Each eight of these guests are a family, who are in four groups of near duplicates. The first
// photos of those groups show them all, and the other photos are of any of them.
fn family_photos(guests: [Name], edit rng: random.Rng) -> List<Photo> {
  var photos = List<Photo>()
  for family, members in guests.chunks(8) {
    for number, pair in members.chunks(2) {
      group = "{family}-{number}"
      for i in 0..2 + rng.below(4) {
        orientation: Orientation = if rng.below(3) == 0 { :portrait } else { :landscape }
        people = if i == 0 { copy pair } else { members.filter(_ => rng.below(10) < 3) }
        for frame in 0..1 + rng.below(3) {
          photos.push(photo("{group}-{i}-{frame}", rng.below(600), orientation, people, group))
        }
      }
    }
  }

  photos
}

// These weddings are too large to try every album, so each is built around one that shows everyone.
test "given the pages, every required guest is shown if any album shows them all" (seed: u64) {
  set_time_limit(120s)
  var rng = random.new(seed)
  families = 1 + rng.below(25)
  guests = guests_named("guest ", 8 * families)
  catalog = Catalog { photos: family_photos(guests, edit rng), required_guests: guests }
  expect make(catalog, 4 * families, []).missing_guests == []
}

// The wedding is built around an album that shows each guest once. No other photo shows more guests
// than that album's do, and the others' orientations needn't match.
test "with a quarter of the pages to spare, every required guest is shown" (seed: u64) {
  set_time_limit(120s)
  var rng = random.new(seed), photos = List<Photo>()
  (per_photo, portrait_odds) = (1 + rng.below(8), rng.below(4))
  guests = guests_named("g", per_photo * (8 + rng.below(12)))
  for i, people in guests.chunks(per_photo) {
    orientation: Orientation = if rng.below(3) < portrait_odds { :portrait } else { :landscape }
    photos.push(photo("planned {i}", rng.below(600), orientation, people))
  }

  page_count = (4 * pages_for(in_order(photos))).ceil_div(3)
  other_odds = rng.below(3)
  for other in candids(guests, rng.below(8 * guests.size), per_photo, 0, edit rng) {
    orientation: Orientation = if rng.below(4) < other_odds { :portrait } else { :landscape }
    photos.push(Photo { ..other, orientation })
  }

  expect make(Catalog { photos, required_guests: guests }, page_count, []).missing_guests == []
}

// ## Chapters that are full

// Each guest is alone in their photos, which are in up to three chapters. Their first ones fill
// every chapter's spreads but for two pages. The search isn't exhaustive, so the weddings are fixed
// ones.
test "guests move to other chapters, to make room in one that has all its spreads" {
  set_time_limit(120s)
  var rng = random.new(u64(each(0..50))), photos = List<Photo>()
  (chapter_count, spreads) = (2 + rng.below(15), 1 + rng.below(5))
  guests = guests_named("guest ", 2 * spreads * chapter_count - 2)
  for i, guest in guests {
    for pose in 0..1 + rng.below(3) {
      hour = if pose == 0 { i % chapter_count } else { rng.below(chapter_count) }
      (minute, group) = (60 * hour + rng.below(60), "{i}-{pose}")
      for frame in 0..1 + rng.below(3) {
        photos.push(photo("{group}-{frame}", minute, people: [guest], group: group))
      }
    }
  }

  chapters = List.filled_by(chapter_count, hour => chapter_from(60 * hour, max_spreads: spreads))
  expect make(Catalog { photos, required_guests: guests }, 200, [], chapters).missing_guests == []
}

test "a crowded party doesn't cost Gran her place in the vows, wherever she's listed" {
  set_time_limit(120s)
  var rng = random.new(0)
  crowd = guests_named("g", 200)
  (page_count, is_first) = each((60, false), (60, true), (200, false))
  catalog = Catalog {
    photos: gran_in_k2() + candids(crowd, 3_000, 12, 600, edit rng),
    required_guests: if is_first {
      ["Gran"] + crowd + ["Al", "Di"]
    } else {
      crowd + ["Al", "Di", "Gran"]
    },
  }

  album = make(catalog, page_count, [], [chapter_from(0), chapter_from(600, max_spreads: 5)])
  expect ids_in(album).filter(id => not id.starts_with("candid")) == ["k2", "x"]
  expect album.missing_guests.all(guest => crowd.has(guest))
}

// The families' chapter comes between two crowded ones, and has room for all of their guests. Some
// of those may be in the crowds' photos too.
test "full chapters cost no guest in a chapter that has room" (seed: u64) {
  set_time_limit(120s)
  var rng = random.new(seed)
  families = 1 + rng.below(12)
  own = guests_named("guest ", 8 * families)
  var photos = family_photos(own, edit rng), required_guests = copy own
  for from in [-600, 600] {
    crowd = guests_named("{from}: ", 120)
    wanderers = rng.sample(own, 4 * rng.below(2))
    photos.append(candids(crowd + wanderers, 400, 6, from, edit rng))
    required_guests.extend(crowd)
  }

  rng.shuffle(edit required_guests)
  chapters = [
    chapter_from(-600, max_spreads: 1 + rng.below(5)),
    chapter_from(0, max_spreads: if rng.below(2) == 0 { none } else { 2 * families }),
    chapter_from(600, max_spreads: 1 + rng.below(5)),
  ]

  missing = make(Catalog { photos, required_guests }, 200, [], chapters).missing_guests
  expect not missing.is_empty() and missing.filter(guest => own.has(guest)) == []
}

// ## Fairness among the photos of guests

test "making room for Gran doesn't give every other page to the larger side of the family" {
  photos = [
    photo("aunts", 0, people: ["Di", "Flo"], group: "g"),
    photo("gran", 1, people: ["Gran"], group: "g"),
    photo("di", 2, people: ["Di"]),
    photo("flo", 3, people: ["Flo"]),
    photo("hers-1", 4, people: ["Al"]),
    photo("his-1", 5, people: ["Al"]),
    photo("hers-2", 6, people: ["Jo"]),
    photo("his-2", 7, people: ["Jo"]),
  ]

  catalog = Catalog { photos, required_guests: ["Di", "Flo", "Gran", "Al", "Jo"] }
  ballots =
    List.filled(3, ballot(["hers-1", "hers-2"])) + List.filled(2, ballot(["his-1", "his-2"]))
  album = make(catalog, 5, ballots)
  expect album.missing_guests == [] and ids_in(album).count(id => id.starts_with("his")) == 1
}

// Each side of the family likes its own frame of every cousin, and has no view on the other guests.
test "the sides share the album by their numbers, however the required guests got in" (seed: u64) {
  set_time_limit(120s)
  var rng = random.new(seed)
  families = rng.below(4)
  guests = guests_named("guest ", 8 * families)
  var photos = family_photos(guests, edit rng), ballots = List<Ballot>()

  cousins = guests_named("cousin ", 1 + rng.below(12))
  sizes = List.filled_by(2 + rng.below(2), _ => 1 + rng.below(5))
  for side, size in sizes {
    liked = cousins.map(it => photo("side {side}: {it}", rng.below(600), people: [it], group: it))
    photos.extend(liked)
    ballots.grow_by(size, ballot(liked.map(it => it.id[..])))
  }

  required_guests = cousins + guests
  ids = ids_in(make(Catalog { photos, required_guests }, cousins.size + 4 * families, ballots))
  shares = List.filled_by(sizes.size, side => ids.count(id => id.starts_with("side {side}")))
  expect shares.sum() == cousins.size

  // No side's last photo would be worth more to another side.
  for a in 0..sizes.size {
    for b in 0..sizes.size { expect sizes[a] * (shares[b] + 1) >= sizes[b] * shares[a] }
  }
}
