// What the photographer lists: the photos, and the guests that the album has to show.
import json { Json }

pub const max_photos = 10_000
pub const max_names = 1_000

// The photographer chooses all of these, and they're compared exactly as she spells them.
pub type Label = Text
  where not it.is_blank() and it.char_count() <= 100, "must have 1 to 100 characters"

pub type PhotoId = Label
pub type Name = Label

pub type Names = List<Name>
  where it.size <= max_names and Set.of(it).size == it.size,
    "must have up to 1,000 names, with no repeats"

pub type Orientation = landscape | portrait

pub data Photo is Json {
  id: PhotoId,
  taken_at: Moment,
  orientation: Orientation,
  people: Names = [],
  duplicate_group: Label? = none,
}

pub type Photos = List<Photo>
  where it.size <= max_photos and has_unique_ids(it),
    "must have up to 10,000 photos, with no id repeated"

fn has_unique_ids(photos: [Photo]) -> Bool {
  Set.of(photos.map(photo => photo.id)).size == photos.size
}

pub data Catalog is Json { photos: Photos, required_guests: Names = [] }

// Returns the required guests who are in none of these photos.
pub fn Catalog.guests_missing_from(self, photos: [Photo]) -> List<Name> {
  claim every guest: Name {
    result.has(guest)
      == (@required_guests.has(guest) and every photo in photos { not photo.people.has(guest) })
  }

  var shown = Set<Name>()
  for photo in photos { shown.extend(photo.people) }
  @required_guests.filter(guest => not shown.has(guest))
}
