// Photos, ballots and small weddings for the tests of picking.
import random
import ./ballot { Ballot, Mark }
import ./catalog { Catalog, Name, Orientation, Photo, PhotoId }
import ./chapter { Chapter, MaxSpreads, MinPhotos }
import ./model { Wedding }

// The photo is taken at minute `minute`, and an empty `group` means that it has none.
pub fn photo(
  id: Str,
  minute: Int,
  orientation: Orientation = :landscape,
  people: [Name] = [],
  group: Str = "",
) -> Photo {
  Photo {
    id,
    taken_at: Moment.epoch() + 1m * minute,
    orientation,
    people,
    duplicate_group: if group.is_empty() { none } else { group },
  }
}

pub fn guests_named(prefix: Str, count: Size) -> List<Name> {
  List.filled_by(count, i => "{prefix}{i}")
}

// Each shows one to `most` of these guests, in the ten hours from minute `from`.
pub fn candids(
  guests: [Name],
  count: Size,
  most: Int,
  from: Int,
  edit rng: random.Rng,
) -> List<Photo> {
  List.filled_by(count, i => {
    people = rng.sample(guests, 1 + rng.below(most))
    photo("candid {from}-{i}", from + rng.below(600), people: people)
  })
}

// k1 and k2 are near duplicates, and only k2 shows Gran.
pub fn gran_in_k2() -> List<Photo> {
  [
    photo("k1", 0, people: ["Al", "Di"], group: "k"),
    photo("k2", 1, people: ["Gran"], group: "k"),
    photo("x", 2, people: ["Al", "Di"]),
  ]
}

pub fn chapter_from(
  minute: Int,
  min_photos: MinPhotos = 1,
  max_spreads: MaxSpreads? = none,
) -> Chapter {
  Chapter {
    title: "from {minute}",
    starts_at: Moment.epoch() + 1m * minute,
    min_photos,
    max_spreads,
  }
}

pub fn ballot(favorites: [Str], must_haves: [Str] = [], vetoes: [Str] = []) -> Ballot {
  var marks = Map<PhotoId, Mark>()
  for id in favorites { marks[id] = :favorite }
  for id in must_haves { marks[id] = :must_have }
  for id in vetoes { marks[id] = :veto }
  Ballot { marks: Frozen.of(marks) }
}

type Few = Int where 0 <= it <= 3
type Guests = Int where 0 <= it < 32  // one bit for each of five guests
type SketchPages = Int where 1 <= it <= 8
type SketchSpreads = Int where 1 <= it <= 2
type PhotoNumber = Int where 0 <= it < 10

data PhotoSketch {
  minute: Few,
  orientation: Orientation,
  group: Few?,
  people: Guests,
  couple: (Mark?, Mark?),
  relatives: (Bool, Bool),
}

type PhotoSketches = List<PhotoSketch> where it.size <= 10

data ChapterSketch { min_photos: Few, max_spreads: SketchSpreads? }

// What a test takes as a parameter, to get a small Wedding that shrinks if the test fails. It has
// few times, groups and guests, so that they often coincide.
pub data Sketch {
  photos: PhotoSketches,
  required: Guests,
  page_count: SketchPages,
  has_chapters: Bool,
  starts: [ChapterSketch?; 5],  // the chapter that starts at each minute
  cover: [PhotoNumber?; 5],
}

pub fn Sketch.wedding(self) -> Wedding {
  Wedding {
    catalog: @catalog(),
    page_count: @page_count,
    ballots: @ballots(),
    chapters: @chapters(),
  }
}

// Some of these may not be listed.
pub fn Sketch.cover_choices(self) -> List<PhotoId> {
  Set.of(@cover.filter_map(it => it)).keys().map(number => "p{number}")
}

fn names(guests: Guests) -> List<Name> {
  var found = List<Name>()
  for i in 0..5 {
    if ((guests >> i) & 1) == 1 { found.push("guest {i}") }
  }

  found
}

fn Sketch.catalog(self) -> Catalog {
  var photos = List<Photo>()
  for i, it in @photos {
    group = it.group.map(number => "group {number}") else ""
    photos.push(photo("p{i}", it.minute, it.orientation, names(it.people), group))
  }

  Catalog { photos, required_guests: names(@required) }
}

fn Sketch.chapters(self) -> List<Chapter> {
  var chapters = List<Chapter>()
  for minute, start in @starts {
    if @has_chapters and start is some(it) {
      chapters.push(chapter_from(minute, it.min_photos, it.max_spreads))
    }
  }

  chapters
}

// The couple's ballots come first.
fn Sketch.ballots(self) -> List<Ballot> {
  var marks = List.filled(4, Map<PhotoId, Mark>())
  for i, it in @photos {
    if it.couple.0 is some(mark) { marks[0]["p{i}"] = mark }
    if it.couple.1 is some(mark) { marks[1]["p{i}"] = mark }
    if it.relatives.0 { marks[2]["p{i}"] = :favorite }
    if it.relatives.1 { marks[3]["p{i}"] = :favorite }
  }

  marks.map(it => Ballot { marks: Frozen.of(it) })
}

// Each ballot has its own odds of each mark, so that ballots are often lopsided.
pub fn draw_ballot(photos: [Photo], choices: [Mark?], edit rng: random.Rng) -> Ballot {
  odds = List.filled_by(5, _ => choices[rng.below(choices.size)])
  var drawn = Ballot {}
  drawn.apply(Map.of(photos, it => (it.id, odds[rng.below(odds.size)])))
  drawn
}

// This has more overlapping group photos, and fewer marks, than a Sketch's wedding usually has.
// Each partner's marks are drawn from `marks`.
pub fn draw_wedding(photo_count: Size, marks: [Mark?], edit rng: random.Rng) -> Wedding {
  guests = guests_named("guest ", 4 + rng.below(8))
  (portrait_odds, group_odds) = (rng.below(3), rng.below(4))
  photos = List.filled_by(
    photo_count,
    i => photo(
      "p{i}",
      rng.below(12),
      if rng.below(3) < portrait_odds { :portrait } else { :landscape },
      people: rng.sample(guests, rng.below(5)),
      group: if rng.below(4) < group_odds { "{rng.below(photo_count / 2)}" } else { "" },
    ),
  )

  starts: List<Int> = if rng.below(2) == 0 { [] } else { [0, 4, 8] }
  Wedding {
    catalog: Catalog { photos, required_guests: guests },
    page_count: 1 + rng.below(photo_count),
    ballots: List.filled_by(2, _ => draw_ballot(photos, marks, edit rng)),
    chapters: starts.map(minute => {
      chapter_from(minute, rng.below(3), if rng.below(3) == 0 { 1 + rng.below(2) } else { none })
    }),
  }
}
