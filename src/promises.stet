// The words in which the album's rules are claimed. They come from NOTES.md, and share no code with
// the picker.
part proofs/promises

import ./ballot { Ballot }
import ./catalog { Label, Photo }
import ./chapter { Chapter }
import ./layout { Shape }

pub spec fn is_vetoed(id: Str, ballots: [Ballot]) -> Bool {
  any ballot in ballots { ballot.marks.get(id) == :veto }
}

pub spec fn is_must_have(id: Str, ballots: [Ballot]) -> Bool {
  any ballot in ballots { ballot.marks.get(id) == :must_have }
}

pub spec fn only_must_haves(photos: [Photo], ballots: [Ballot]) -> [Photo] {
  photos.filter(photo => is_must_have(photo.id, ballots))
}

pub spec fn is_earlier(a: Photo, b: Photo) -> Bool {
  a.taken_at < b.taken_at or (a.taken_at == b.taken_at and a.id < b.id)
}

pub spec fn is_in_order(photos: [Photo]) -> Bool {
  every j in 0..photos.size {
    every i in 0..j { is_earlier(photos[i], photos[j]) }
  }
}

pub spec fn are_duplicates(a: Photo, b: Photo) -> Bool {
  a.id == b.id or (a.duplicate_group is not none and a.duplicate_group == b.duplicate_group)
}

// The cover is part of the album, so the rules on vetoes and near duplicates hold for it too.
pub spec fn can_be_cover(photo: Photo, on_pages: [Photo], ballots: [Ballot]) -> Bool {
  not is_vetoed(photo.id, ballots)
    and every other in on_pages { other.id == photo.id or not are_duplicates(other, photo) }
}

// Pages 1 and 2 are spread 1.
pub spec fn spread_of(page: Int) -> Int { (page + 1) / 2 }

// A photo belongs to the last chapter that has started by its time, or else to the first.
pub spec fn chapter_of(photo: Photo, chapters: [Chapter]) -> Int {
  claim result == 0 or 0 < result < chapters.size

  last = chapters.size - 1
  if last <= 0 { return 0 }
  if chapters[last].starts_at <= photo.taken_at {
    last
  } else {
    chapter_of(photo, chapters[..last])
  }
}

// The titles, in order, of the chapters that have fewer than their minimum among these photos.
pub spec fn short_titles(photos: [Photo], chapters: [Chapter]) -> [Label] {
  range_list(0, chapters.size)
    .filter(n => photos.count(photo => chapter_of(photo, chapters) == n) < chapters[n].min_photos)
    .map(n => chapters[n].title)
}

pub spec fn shapes_of(photos: [Photo], chapters: [Chapter]) -> [Shape] {
  photos.map(photo => (photo.orientation, chapter_of(photo, chapters)))
}

// A portrait takes half a page. A landscape photo takes a whole one, and wastes any half before it.
// A new chapter wastes the rest of the spread before it.
pub spec fn half_pages(shapes: [Shape]) -> Int {
  claim result >= 0

  (orientation, chapter) = shapes.last() else return 0
  earlier = shapes[..shapes.size - 1]
  var used = half_pages(earlier)
  if earlier.last() is some(previous) and previous.1 != chapter { used = (used + 3) / 4 * 4 }
  if orientation == :portrait { used + 1 } else { used + used % 2 + 2 }
}

pub spec fn in_chapter(shapes: [Shape], number: Int) -> [Shape] {
  shapes.filter(shape => shape.1 == number)
}

pub spec fn is_within_max_spreads(shapes: [Shape], chapters: [Chapter], number: Int) -> Bool {
  limit = chapters.get(number)?.max_spreads else return true
  half_pages(in_chapter(shapes, number)) <= 4 * limit
}

// Whether an album of this many pages could have just these photos, in this order.
pub spec fn is_valid(photos: [Photo], page_count: Int, chapters: [Chapter]) -> Bool {
  is_in_order(photos)
    and every j in 0..photos.size {
      every i in 0..j { not are_duplicates(photos[i], photos[j]) }
    }
    and half_pages(shapes_of(photos, chapters)) <= 2 * page_count
    and every number in 0..chapters.size {
      is_within_max_spreads(shapes_of(photos, chapters), chapters, number)
    }
}

// Whether this other photo could take the place of the one in this slot, with nothing else moving.
pub spec fn is_safe_swap(
  photos: [Photo],
  slot: Int,
  other: Photo,
  page_count: Int,
  chapters: [Chapter],
) -> Bool {
  opaque

  0 <= slot < photos.size
    and other.id != photos[slot].id
    and other.orientation == photos[slot].orientation
    and chapter_of(other, chapters) == chapter_of(photos[slot], chapters)
    and is_valid(photos.with_item_at(slot, other), page_count, chapters)
}

// Whether no album of this many pages could have this photo as well as all the others.
pub spec fn is_shut_out(
  photo: Photo,
  others: [Photo],
  page_count: Int,
  chapters: [Chapter],
) -> Bool {
  opaque

  every rival: List<Photo> {
    if rival.has(photo) and every other in others { rival.has(other) } {
      not is_valid(rival, page_count, chapters)
    }
  }
}

pub proof fn stays_shut_out(
  photo: Photo,
  few: [Photo],
  many: [Photo],
  page_count: Int,
  chapters: [Chapter],
) {
  require is_shut_out(photo, few, page_count, chapters), every other in few { many.has(other) }
  claim is_shut_out(photo, many, page_count, chapters)
}
