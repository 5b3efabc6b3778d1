// Makes the album from the photos and everyone's marks. album_promises.stet says what's proved of
// every album, and album_sameness.stet says what makes no difference to one.
part album_promises, album_sameness, proofs/album

import ./alternates { alternates_for }
import ./ballot { Ballot, marked_rows, votes_on }
import ./catalog { Catalog, Label, Name, Photo, PhotoId }
import ./chapter { Chapter, Chapters, number_for, titles_short_in }
import ./cover { CoverChoices, first_usable }
import ./draft { Draft }
import ./picking
import ./selection { Selection }
import ./promises {
  chapter_of, short_titles, spread_of, is_in_order, is_must_have, is_safe_swap, is_shut_out,
  is_valid, is_vetoed, only_must_haves, can_be_cover,
}

// `chapter` is its title, if the wedding has chapters.
pub data Slot { photo: Photo, page: Int, alternates: List<PhotoId>, chapter: Label? = none }

// It holds nothing that says who marked what, or why a photo was left out.
pub data Album {
  slots: List<Slot>,
  missing_guests: List<Name>,
  missing_must_haves: List<PhotoId>,
  short_chapters: List<Label>? = none,  // none if the wedding has no chapters
  cover: Photo?? = none,  // none if there were no choices, and some(none) if none could be used
}

// All that an album is made from.
pub data Inputs {
  catalog: Frozen<Catalog>,
  page_count: Size,
  ballots: List<Ballot>,
  chapters: Chapters,
  cover_choices: CoverChoices,
}

pub fn make(
  catalog: Catalog,
  page_count: Size,
  ballots: [Ballot],
  chapters: [Chapter] = [],
  cover_choices: [PhotoId] = [],
) -> Album {
  claim result.keeps_promises(catalog, page_count, ballots, chapters, cover_choices)
  claim if result.slots.is_empty() and page_count >= 1 {
    every photo in catalog.photos { is_vetoed(photo.id, ballots) }
  }

  claim result.missing_must_haves.strictly_sorted((a, b) => a < b)

  // From here on, a vetoed photo is no different from one that was never listed.
  photos = allowed_in_order(catalog.photos, ballots)
  blank = Draft(photos, page_count, catalog.required_guests, votes_on(photos, ballots), chapters)
  must_haves = must_haves_among(photos, ballots)
  proposed = picking.propose(blank, must_haves)

  // The promises don't depend on what's proposed, since every photo is then tried in its turn.
  var start = Selection(photos, page_count, chapters)
  start.add_each(must_haves.filter(at => proposed.has(at)))
  start.add_each(must_haves)
  chosen = complete(start, proposed)
  slots = slots_of(chosen, blank)
  picked = slots.map(slot => slot.photo)
  prove chosen.page_count == page_count and is_valid(picked, page_count, chapters)
  proof nothing_is_skipped(chosen, picked)
  proof chapters_are_kept(chosen, slots)
  proof must_haves_come_first(start, chosen, picked, ballots)
  prove every photo in photos {
    page_count < 1 or not is_shut_out(photo, [], page_count, chapters)
  } by {
    one_photo_fits(photo, page_count, chapters)
  }

  made = Album {
    slots,
    missing_guests: catalog.guests_missing_from(picked),
    missing_must_haves: must_haves_missing_from(picked, ballots),
    short_chapters: if chapters.is_empty() { none } else { titles_short_in(picked, chapters) },
    cover: if cover_choices.is_empty() {
      none
    } else {
      some(first_usable(cover_choices, photos, picked))
    },
  }

  proof pages_are_in_order(chosen, made)
  made
}

fn allowed_in_order(photos: [Photo], ballots: [Ballot]) -> List<Photo> {
  proved require photos.all_distinct(photo => photo.id)
  claim is_in_order(result)
  claim every photo in result { photos.has(photo) and not is_vetoed(photo.id, ballots) }
  claim every photo in photos { is_vetoed(photo.id, ballots) or result.has(photo) }

  allowed = photos.filter(photo => not ballots.any(ballot => ballot.marks.get(photo.id) == :veto))
  allowed.sorted_by(photo => (photo.taken_at, photo.id[..]))
}

// Returns their positions.
fn must_haves_among(photos: [Photo], ballots: [Ballot]) -> List<Size> {
  claim result.strictly_sorted((a, b) => a < b) and every at in result { at < photos.size }
  claim every at, photo in photos { result.has(at) == is_must_have(photo.id, ballots) }

  List
    .filled_by(photos.size, at => Size(at))
    .filter(at => ballots.any(ballot => ballot.marks.get(photos[at].id) == :must_have))
}

fn complete(start: Selection, proposed: [Size]) -> Selection {
  claim result.extends(start)
  claim if is_in_order(result.photos) {
    every at in 0..result.photos.size { result.is_settled(at) }
  }

  var chosen = copy start
  chosen.add_each(proposed)
  chosen.add_each(List.filled_by(start.photos.size, at => Size(at)))
  chosen
}

fn slots_of(chosen: Selection, take blank: Draft) -> List<Slot> {
  proved require is_in_order(chosen.photos) and chosen.photos.all_distinct(photo => photo.id)
  claim result.map(slot => slot.photo) == chosen.picked()
  claim result.size == chosen.picks.size
  claim every i, slot in result { slot.page == chosen.pages()[i] }
  claim every slot in result {
    slot.chapter == chosen.chapters.get(chapter_of(slot.photo, chosen.chapters))?.title
  }

  claim every i, slot in result {
    every id in slot.alternates {
      any photo in chosen.photos {
        photo.id == id
          and is_safe_swap(chosen.picked(), i, photo, chosen.page_count, chosen.chapters)
      }
    }
  }

  picked = chosen.picked()
  pages = chosen.pages()
  chapters = chosen.chapters
  alternates = alternates_for(chosen, blank)
  prove every i, stand_ins in alternates {
    every at in stand_ins {
      is_safe_swap(picked, i, chosen.photos[at], chosen.page_count, chosen.chapters)
    }
  } by {
    selection.stand_in_is_safe(chosen, i, at)
  }

  List.filled_by(picked.size, i => Slot {
    photo: picked[i],
    page: pages[i],
    alternates: alternates[i].map(at => chosen.photos[at].id),
    chapter: chapters.get(number_for(picked[i], chapters))?.title,
  })
}

// These are sorted, since their order in the ballots would show whose they were.
fn must_haves_missing_from(picked: [Photo], ballots: [Ballot]) -> List<PhotoId> {
  claim result.strictly_sorted((a, b) => a < b)
  claim every id: PhotoId {
    result.has(id) == (is_must_have(id, ballots) and every photo in picked { photo.id != id })
  }

  wanted = Set.of(ballots.flat_map(ballot => ballot.must_haves()))
  wanted.difference(Set.of(picked.map(photo => photo.id))).keys().sorted()
}
