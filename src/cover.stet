// The photo for the front of the album.
import ./catalog { PhotoId }

// The photographer's best choice comes first.
pub type CoverChoices = List<PhotoId>
  where it.size <= 5 and Set.of(it).size == it.size,
    "must have up to five photo ids, with no repeats"
