// Makes the album from the photos and everyone's marks.
import ./ballot { Ballot }
import ./catalog { Catalog, Name, Photo, PhotoId }
import ./coverage
import ./draft { Draft }

pub data Slot { photo: Photo, page: Int, alternates: List<PhotoId> }

// It holds nothing that says who marked what, or why a photo was left out.
pub data Album { slots: List<Slot>, missing_guests: List<Name>, missing_must_haves: List<PhotoId> }

spec fn is_vetoed(id: Str, ballots: [Ballot]) -> Bool {
  any ballot in ballots { ballot.marks.get(id) == :veto }
}

spec fn is_must_have(id: Str, ballots: [Ballot]) -> Bool {
  any ballot in ballots { ballot.marks.get(id) == :must_have }
}

pub fn make(catalog: Catalog, page_count: Size, ballots: [Ballot]) -> Album {
  claim every slot in result.slots {
    catalog.photos.has(slot.photo) and not is_vetoed(slot.photo.id, ballots)
  }

  claim every slot in result.slots {
    every id in slot.alternates { not is_vetoed(id, ballots) }
  }

  claim every slot in result.slots { 1 <= slot.page <= page_count }

  // The page count can't be met by crowding the pages.
  claim every i in 2..result.slots.size { result.slots[i - 2].page < result.slots[i].page }
  claim every i in 1..result.slots.size {
    (earlier, later) = (result.slots[i - 1], result.slots[i])
    are_portraits = earlier.photo.orientation == :portrait and later.photo.orientation == :portrait
    later.page == earlier.page + 1 or (later.page == earlier.page and are_portraits)
  }

  claim every j in 0..result.slots.size {
    every i in 0..j {
      (earlier, later) = (result.slots[i].photo, result.slots[j].photo)
      earlier.taken_at <= later.taken_at
        and earlier.id != later.id
        and (earlier.duplicate_group is none or earlier.duplicate_group != later.duplicate_group)
    }
  }

  claim every guest: Name {
    result.missing_guests.has(guest)
      == (catalog.required_guests.has(guest)
        and every slot in result.slots { not slot.photo.people.has(guest) })
  }

  claim every id: PhotoId {
    result.missing_must_haves.has(id)
      == (is_must_have(id, ballots) and every slot in result.slots { slot.photo.id != id })
  }

  // From here on, a vetoed photo is no different from one that was never listed.
  photos = allowed_in_order(catalog.photos, ballots)
  draft = complete(Draft(photos, page_count, catalog.required_guests, ballots))
  picked = draft.selection.picks.map(at => photos[at])
  pages = draft.selection.pages()
  alternates = draft.alternates()
  Album {
    slots: List.filled_by(picked.size, i => Slot {
      photo: picked[i],
      page: pages[i],
      alternates: alternates[i].map(at => photos[at].id),
    }),
    missing_guests: catalog.guests_missing_from(picked),
    missing_must_haves: must_haves_missing_from(picked, ballots),
  }
}

fn allowed_in_order(photos: [Photo], ballots: [Ballot]) -> List<Photo> {
  allowed = photos.filter(photo => not ballots.any(ballot => ballot.marks.get(photo.id) == :veto))
  allowed.sorted_by(photo => (photo.taken_at, photo.id[..]))
}

// Must-haves go in first, then photos of the required guests, and then the best of the rest.
fn complete(take draft: Draft) -> Draft {
  draft.add_best(draft.all_photos().filter(at => draft.tally.gain(at).must_have > 0))

  var greedy = copy draft
  greedy.add_best(draft.all_photos())
  better =
    coverage.find_better(draft, to_beat: greedy.tally.missing_guests().size) else return greedy
  draft.add_best(better)
  draft.add_best(draft.all_photos())
  draft
}

// These are sorted, since their order in the ballots would show whose they were.
fn must_haves_missing_from(picked: [Photo], ballots: [Ballot]) -> List<PhotoId> {
  claim every id: PhotoId {
    result.has(id) == (is_must_have(id, ballots) and every photo in picked { photo.id != id })
  }

  wanted = Set.of(ballots.flat_map(ballot => ballot.must_haves()))
  wanted.difference(Set.of(picked.map(photo => photo.id))).keys().sorted()
}
