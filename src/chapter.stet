// The parts that the photographer divides the day into.
import json { Json }
import ./catalog { Label, Photo }
import ./promises { chapter_of, short_titles }

pub type MinPhotos = Int where 0 <= it <= 400
pub type MaxSpreads = Int where 1 <= it <= 100

pub data Chapter {
  title: Label,
  starts_at: Moment,
  min_photos: MinPhotos = 1,
  max_spreads: MaxSpreads? = none,
}

pub Chapter is Json { null_is_none = false }

pub type Chapters = List<Chapter>
  where it.size <= 50 and are_distinct_and_in_order(it),
    "must have up to 50 chapters, each starting later than the last, with no title repeated"

fn are_distinct_and_in_order(chapters: [Chapter]) -> Bool {
  every j in 0..chapters.size {
    every i in 0..j {
      chapters[i].title != chapters[j].title and chapters[i].starts_at < chapters[j].starts_at
    }
  }
}

// Returns the position of the photo's chapter. A day without chapters is all one part, numbered 0.
pub fn number_for(photo: Photo, chapters: [Chapter]) -> Size {
  claim result == chapter_of(photo, chapters)

  chapters.find_last_where(chapter => chapter.starts_at <= photo.taken_at) else 0
}

// Returns how many of these photos belong to each chapter.
pub fn photo_counts(photos: [Photo], chapters: [Chapter]) -> List<Size> {
  claim result.size == chapters.size
  claim every number, count in result {
    count == photos.count(photo => chapter_of(photo, chapters) == number)
  }

  numbers = photos.map(photo => number_for(photo, chapters))
  List.filled_by(chapters.size, number => numbers.count(it => it == number))
}

pub fn titles_short_in(photos: [Photo], chapters: [Chapter]) -> List<Label> {
  claim result == short_titles(photos, chapters)

  counts = photo_counts(photos, chapters)
  var titles = List<Label>()
  for number, chapter in chapters {
    if counts[number] < chapter.min_photos { titles.push(chapter.title) }
  }

  titles
}
