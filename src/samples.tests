// Photos, ballots and small weddings for the tests of picking.
import ./ballot { Ballot, Mark }
import ./catalog { Catalog, Name, Orientation, Photo, PhotoId }
import ./chapter { Chapter, MaxSpreads, MinPhotos }

// The photo is taken at minute `minute`, and an empty `group` means that it has none.
pub fn photo(
  id: Str,
  minute: Int,
  orientation: Orientation = :landscape,
  people: [Str] = [],
  group: Str = "",
) -> Photo {
  Photo {
    id,
    taken_at: Moment.epoch() + 1m * minute,
    orientation,
    people: people.map(name => name),
    duplicate_group: if group.is_empty() { none } else { group },
  }
}

pub fn chapter_from(
  minute: Int,
  min_photos: MinPhotos = 1,
  max_spreads: MaxSpreads? = none,
) -> Chapter {
  Chapter {
    title: "from {minute}",
    starts_at: Moment.epoch() + 1m * minute,
    min_photos,
    max_spreads,
  }
}

// The slow models use this, and not the picker's way of finding a photo's chapter.
pub fn chapter_at(it: Photo, chapters: [Chapter]) -> Chapter? {
  chapters.filter(chapter => chapter.starts_at <= it.taken_at).last() else chapters.first()
}

pub fn ballot(favorites: [Str], must_haves: [Str] = [], vetoes: [Str] = []) -> Ballot {
  var marks = Map<PhotoId, Mark>()
  for id in favorites { marks[id] = :favorite }
  for id in must_haves { marks[id] = :must_have }
  for id in vetoes { marks[id] = :veto }
  Ballot { marks: Frozen.of(marks) }
}

type Few = Int where 0 <= it <= 3
type Guests = Int where 0 <= it < 32  // one bit for each of five guests
type SketchPages = Int where 1 <= it <= 8
type SketchSpreads = Int where 1 <= it <= 2
type PhotoNumber = Int where 0 <= it < 10

data PhotoSketch {
  minute: Few,
  orientation: Orientation,
  group: Few?,
  people: Guests,
  couple: (Mark?, Mark?),
  relatives: (Bool, Bool),
}

type PhotoSketches = List<PhotoSketch> where it.size <= 10

data ChapterSketch { min_photos: Few, max_spreads: SketchSpreads? }

// A small wedding to generate. It has few times, groups and guests, so that they often coincide.
pub data Sketch {
  photos: PhotoSketches,
  required: Guests,
  page_count: SketchPages,
  has_chapters: Bool,
  starts: [ChapterSketch?; 5],  // the chapter that starts at each minute
  cover: [PhotoNumber?; 5],
}

fn names(guests: Guests) -> List<Name> {
  var found = List<Name>()
  for i in 0..5 {
    if ((guests >> i) & 1) == 1 { found.push("guest {i}") }
  }

  found
}

pub fn Sketch.catalog(self) -> Catalog {
  var photos = List<Photo>()
  for i, it in @photos {
    group = it.group.map(number => "group {number}") else ""
    photos.push(Photo {
      ..photo("p{i}", it.minute, it.orientation, group: group),
      people: names(it.people),
    })
  }

  Catalog { photos, required_guests: names(@required) }
}

pub fn Sketch.chapters(self) -> List<Chapter> {
  var chapters = List<Chapter>()
  for minute, start in @starts {
    if @has_chapters and start is some(it) {
      chapters.push(chapter_from(minute, it.min_photos, it.max_spreads))
    }
  }

  chapters
}

// Some of these may not be listed.
pub fn Sketch.cover_choices(self) -> List<PhotoId> {
  Set.of(@cover.filter_map(it => it)).keys().map(number => "p{number}")
}

// The couple's ballots come first.
pub fn Sketch.ballots(self) -> List<Ballot> {
  var marks = List.filled(4, Map<PhotoId, Mark>())
  for i, it in @photos {
    if it.couple.0 is some(mark) { marks[0]["p{i}"] = mark }
    if it.couple.1 is some(mark) { marks[1]["p{i}"] = mark }
    if it.relatives.0 { marks[2]["p{i}"] = :favorite }
    if it.relatives.1 { marks[3]["p{i}"] = :favorite }
  }

  marks.map(it => Ballot { marks: Frozen.of(it) })
}
