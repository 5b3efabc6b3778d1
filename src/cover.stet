// The photo for the front of the album.
import ./catalog { Photo, PhotoId }

// The photographer's best choice comes first.
pub type CoverChoices = List<PhotoId>
  where it.size <= 5 and has_no_repeats(it), "must have up to five photo ids, with no repeats"

fn has_no_repeats(ids: [PhotoId]) -> Bool {
  every i, id in ids { not ids[..i].has(id) }
}

// Returns the first choice that's among the allowed photos, and isn't a near duplicate of another
// photo on the pages.
pub fn first_usable(choices: [PhotoId], allowed: [Photo], on_pages: [Photo]) -> Photo? {
  proved require allowed.all_distinct(photo => photo.id)
  claim if result is some(front) {
    allowed.has(front) and choices.has(front.id) and not has_near_duplicate(front, on_pages)
  }

  claim every rank, id in choices {
    every photo in allowed {
      if photo.id == id and not has_near_duplicate(photo, on_pages) {
        result is some(front) and any i in 0..=rank { choices[i] == front.id }
      }
    }
  }

  for id in choices {
    photo = allowed.first_where(it => it.id == id) else continue
    if not has_near_duplicate(photo, on_pages) { return photo }
  }

  none
}

fn has_near_duplicate(photo: Photo, others: [Photo]) -> Bool {
  group = photo.duplicate_group else return false
  others.any(other => other.id != photo.id and other.duplicate_group == group)
}
