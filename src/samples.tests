// Photos for the tests of picking.
import ./catalog { Name, Orientation, Photo }

// The photo is taken at minute `minute`, and an empty `group` means that it has none.
pub fn photo(
  id: Str,
  minute: Int,
  orientation: Orientation = :landscape,
  people: [Str] = [],
  group: Str = "",
) -> Photo {
  Photo {
    id,
    taken_at: Moment.epoch() + 1m * minute,
    orientation,
    people: people.map(name => name),
    duplicate_group: if group.is_empty() { none } else { group },
  }
}
