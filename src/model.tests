// A wedding for the tests of picking, and a slow model of its rules to judge an album by.
import ./album { Album, make }
import ./ballot { Ballot, votes_on }
import ./catalog { Catalog, Photo, PhotoId }
import ./chapter { Chapter }
import ./draft { Draft }

pub data Wedding {
  catalog: Catalog,
  page_count: Size,
  ballots: List<Ballot> = [],
  chapters: List<Chapter> = [],
}

// ## What the picker makes of it

pub fn Wedding.album(self, cover_choices: [PhotoId] = []) -> Album {
  make(@catalog, @page_count, @ballots, @chapters, cover_choices)
}

pub fn ids_in(made: Album) -> List<Text> { made.slots.map(slot => slot.photo.id) }

pub fn Wedding.picked(self) -> List<Photo> { @album().slots.map(slot => slot.photo) }

// Takes the photos to pick from, in order of time.
pub fn Wedding.blank_draft(self, photos: [Photo]) -> Draft {
  Draft(photos, @page_count, @catalog.required_guests, votes_on(photos, @ballots), @chapters)
}

// ## The model
//
// This is worked out from the words of NOTES.md and README.md, and shares no code with the picker.

pub fn in_order(photos: [Photo]) -> List<Photo> { photos.sorted_by(it => (it.taken_at, it.id[..])) }

pub fn chapter_at(it: Photo, chapters: [Chapter]) -> Chapter? {
  chapters.filter(chapter => chapter.starts_at <= it.taken_at).last() else chapters.first()
}

// The pages that one chapter's photos take, if they're in order.
pub fn pages_for(photos: [Photo]) -> Int {
  runs = photos.chunks_by(it => it.orientation)
  runs.sum(run => if run[0].orientation == :portrait { run.size.ceil_div(2) } else { run.size })
}

// Whether these photos make an album.
pub fn Wedding.allows(self, photos: [Photo]) -> Bool {
  var pages = 0
  for part in in_order(photos).chunks_by(it => chapter_at(it, @chapters)?.starts_at) {
    if chapter_at(part[0], @chapters)?.max_spreads is some(limit) and pages_for(part) > 2 * limit {
      return false
    }

    pages = pages.round_up(2) + pages_for(part)
  }

  groups = photos.filter_map(it => it.duplicate_group)
  pages <= @page_count
    and Set.of(groups).size == groups.size
    and not photos.any(it => @is_vetoed(it))
}

// Tries every subset of the photos, and returns those that pass this test and make an album.
pub fn Wedding.albums_where(self, is_wanted: fn([Photo]) -> Bool) -> List<List<Photo>> {
  var albums = List<List<Photo>>()
  for subset in 0..(1 << @catalog.photos.size) {
    var photos = List<Photo>()
    for i, it in @catalog.photos {
      if ((subset >> i) & 1) == 1 { photos.push(it) }
    }

    if is_wanted(photos) and @allows(photos) { albums.push(photos) }
  }

  albums
}

// How many required guests these photos leave out.
pub fn Wedding.missed_by(self, photos: [Photo]) -> Int {
  @catalog.required_guests.count(guest => not photos.any(it => it.people.has(guest)))
}

// Whether this photo's chapter would be short with just these others.
pub fn Wedding.chapter_needs(self, it: Photo, others: [Photo]) -> Bool {
  own = chapter_at(it, @chapters) else return false
  others.count(other => chapter_at(other, @chapters) == own) < own.min_photos
}

// For each ballot, whether it has this photo as a must-have.
pub fn Wedding.insisting_on(self, it: Photo) -> List<Bool> {
  @ballots.map(voter => voter.marks.get(it.id) == :must_have)
}

pub fn Wedding.is_must_have(self, it: Photo) -> Bool { @insisting_on(it).has(true) }

pub fn Wedding.is_vetoed(self, it: Photo) -> Bool {
  @ballots.any(voter => voter.marks.get(it.id) == :veto)
}

pub fn Wedding.is_chosen(self, it: Photo) -> Bool {
  @ballots.any(voter => voter.marks.get(it.id) is some(:favorite | :must_have))
}
