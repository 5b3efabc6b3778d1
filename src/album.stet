// Makes the album from the photos and everyone's marks.
part proofs/album

import ./alternates { alternates_for }
import ./ballot { Ballot, marked_rows, votes_on }
import ./catalog { Catalog, Label, Name, Photo, PhotoId }
import ./chapter { Chapter, Chapters, number_for, titles_short_in }
import ./cover { CoverChoices, first_usable }
import ./draft { Draft }
import ./picking
import ./selection { Selection }
import ./promises {
  chapter_of, short_titles, spread_of, is_in_order, is_must_have, is_safe_swap, is_shut_out,
  is_valid, is_vetoed, only_must_haves, can_be_cover,
}

// `chapter` is its title, if the wedding has chapters.
pub data Slot { photo: Photo, page: Int, alternates: List<PhotoId>, chapter: Label? = none }

// It holds nothing that says who marked what, or why a photo was left out.
pub data Album {
  slots: List<Slot>,
  missing_guests: List<Name>,
  missing_must_haves: List<PhotoId>,
  short_chapters: List<Label>? = none,  // none if the wedding has no chapters
  cover: Photo?? = none,  // none if there were no choices, and some(none) if none could be used
}

pub spec fn Album.photos(self) -> [Photo] { @slots.map(slot => slot.photo) }

spec fn Album.honors_vetoes(self, catalog: Catalog, ballots: [Ballot]) -> Bool {
  every slot in @slots {
    catalog.photos.has(slot.photo)
      and not is_vetoed(slot.photo.id, ballots)
      and every id in slot.alternates { not is_vetoed(id, ballots) }
  }
}

// The page count can't be met by crowding the pages, or by starting a chapter partway through a
// spread.
spec fn Album.fits(self, page_count: Int, chapters: [Chapter]) -> Bool {
  every slot in @slots { 1 <= slot.page <= page_count }
    and (@slots.is_empty() or @slots[0].page == 1)
    and every i in 2..@slots.size { @slots[i - 2].page < @slots[i].page }
    and every i in 1..@slots.size {
      (earlier, later) = (@slots[i - 1], @slots[i])
      are_portraits =
        earlier.photo.orientation == :portrait and later.photo.orientation == :portrait
      if chapter_of(later.photo, chapters) != chapter_of(earlier.photo, chapters) {
        later.page == 2 * spread_of(earlier.page) + 1
      } else {
        later.page == earlier.page + 1 or (later.page == earlier.page and are_portraits)
      }
    }
}

spec fn keep_chapters_apart(slots: [Slot], chapters: [Chapter]) -> Bool {
  every slot in slots {
    slot.chapter == chapters.get(chapter_of(slot.photo, chapters))?.title
  }
    and every a in slots {
      every b in slots {
        if spread_of(a.page) == spread_of(b.page) {
          chapter_of(a.photo, chapters) == chapter_of(b.photo, chapters)
        }
      }
    }
}

spec fn keep_max_spreads(slots: [Slot], chapters: [Chapter]) -> Bool {
  every a in slots {
    every b in slots {
      number = chapter_of(a.photo, chapters)
      if chapter_of(b.photo, chapters) == number
          and chapters.get(number)?.max_spreads is some(limit) {
        spread_of(b.page) - spread_of(a.page) < limit
      }
    }
  }
}

spec fn Album.runs_in_order_without_repeats(self) -> Bool {
  every j in 0..@slots.size {
    every i in 0..j {
      (earlier, later) = (@slots[i].photo, @slots[j].photo)
      earlier.taken_at <= later.taken_at
        and earlier.id != later.id
        and (earlier.duplicate_group is none or earlier.duplicate_group != later.duplicate_group)
    }
  }
}

// A photo is left out only if it's vetoed or can't go in, and a must-have gives way only to other
// must-haves.
spec fn Album.is_full(
  self,
  catalog: Catalog,
  page_count: Int,
  ballots: [Ballot],
  chapters: [Chapter],
) -> Bool {
  every photo in catalog.photos {
    if not @photos().has(photo) and not is_vetoed(photo.id, ballots) {
      is_shut_out(photo, @photos(), page_count, chapters)
        and if is_must_have(photo.id, ballots) {
          is_shut_out(photo, only_must_haves(@photos(), ballots), page_count, chapters)
        }
    }
  }
}

spec fn Album.has_safe_alternates(
  self,
  catalog: Catalog,
  page_count: Int,
  chapters: [Chapter],
) -> Bool {
  every i, slot in @slots {
    every id in slot.alternates {
      any photo in catalog.photos {
        photo.id == id and is_safe_swap(@photos(), i, photo, page_count, chapters)
      }
    }
  }
}

spec fn Album.reports_omissions(self, catalog: Catalog, ballots: [Ballot]) -> Bool {
  every guest: Name {
    @missing_guests.has(guest)
      == (catalog.required_guests.has(guest)
        and every slot in @slots { not slot.photo.people.has(guest) })
  }
    and every id: PhotoId {
      @missing_must_haves.has(id)
        == (is_must_have(id, ballots) and every slot in @slots { slot.photo.id != id })
    }
}

spec fn Album.reports_short_chapters(self, chapters: [Chapter]) -> Bool {
  match @short_chapters {
    some(titles) => not chapters.is_empty() and titles == short_titles(@photos(), chapters)
    none => chapters.is_empty()
  }
}

spec fn Album.has_safe_cover(
  self,
  catalog: Catalog,
  ballots: [Ballot],
  choices: [PhotoId],
) -> Bool {
  some(some(front)) = @cover else return true
  catalog.photos.has(front) and choices.has(front.id) and can_be_cover(front, @photos(), ballots)
}

// A choice that could be used gives way only to an earlier one.
spec fn Album.has_best_cover(
  self,
  catalog: Catalog,
  ballots: [Ballot],
  choices: [PhotoId],
) -> Bool {
  (@cover is none) == choices.is_empty() and every rank, id in choices {
    every photo in catalog.photos {
      if photo.id == id and can_be_cover(photo, @photos(), ballots) {
        @cover is some(some(front)) and any i in 0..=rank { choices[i] == front.id }
      }
    }
  }
}

pub spec fn Album.keeps_promises(
  self,
  catalog: Catalog,
  page_count: Int,
  ballots: [Ballot],
  chapters: [Chapter],
  cover_choices: [PhotoId],
) -> Bool {
  @honors_vetoes(catalog, ballots)
    and @fits(page_count, chapters)
    and keep_chapters_apart(@slots, chapters)
    and keep_max_spreads(@slots, chapters)
    and @runs_in_order_without_repeats()
    and is_valid(@photos(), page_count, chapters)
    and @is_full(catalog, page_count, ballots, chapters)
    and @has_safe_alternates(catalog, page_count, chapters)
    and @reports_omissions(catalog, ballots)
    and @reports_short_chapters(chapters)
    and @has_safe_cover(catalog, ballots, cover_choices)
    and @has_best_cover(catalog, ballots, cover_choices)
}

pub fn make(
  catalog: Catalog,
  page_count: Size,
  ballots: [Ballot],
  chapters: [Chapter] = [],
  cover_choices: [PhotoId] = [],
) -> Album {
  claim result.keeps_promises(catalog, page_count, ballots, chapters, cover_choices)
  claim if result.slots.is_empty() and page_count >= 1 {
    every photo in catalog.photos { is_vetoed(photo.id, ballots) }
  }

  claim result.missing_must_haves.strictly_sorted((a, b) => a < b)

  // From here on, a vetoed photo is no different from one that was never listed.
  photos = allowed_in_order(catalog.photos, ballots)
  blank = Draft(photos, page_count, catalog.required_guests, votes_on(photos, ballots), chapters)
  must_haves = must_haves_among(photos, ballots)
  proposed = picking.propose(blank, must_haves)

  // The promises don't depend on what's proposed, since every photo is then tried in its turn.
  var start = Selection(photos, page_count, chapters)
  start.add_each(must_haves.filter(at => proposed.has(at)))
  start.add_each(must_haves)
  chosen = complete(start, proposed)
  slots = slots_of(chosen, blank)
  picked = slots.map(slot => slot.photo)
  prove chosen.page_count == page_count and is_valid(picked, page_count, chapters)
  proof nothing_is_skipped(chosen, picked)
  proof chapters_are_kept(chosen, slots)
  proof must_haves_come_first(start, chosen, picked, ballots)
  prove every photo in photos {
    page_count < 1 or not is_shut_out(photo, [], page_count, chapters)
  } by {
    one_photo_fits(photo, page_count, chapters)
  }

  made = Album {
    slots,
    missing_guests: catalog.guests_missing_from(picked),
    missing_must_haves: must_haves_missing_from(picked, ballots),
    short_chapters: if chapters.is_empty() { none } else { titles_short_in(picked, chapters) },
    cover: if cover_choices.is_empty() {
      none
    } else {
      some(first_usable(cover_choices, photos, picked))
    },
  }

  proof pages_are_in_order(chosen, made)
  made
}

// All that an album is made from.
pub data Inputs {
  catalog: Frozen<Catalog>,
  page_count: Size,
  ballots: List<Ballot>,
  chapters: Chapters,
  cover_choices: CoverChoices,
}

pub spec fn Inputs.allow(self, made: Album) -> Bool {
  opaque

  made.keeps_promises(@catalog, @page_count, @ballots, @chapters, @cover_choices)
}

// The album is the same whoever vetoed a photo, and whatever else anyone marked it, so long as it's
// a must-have in both cases or in neither.
pub proof fn who_vetoed_is_hidden(
  catalog: Catalog,
  page_count: Size,
  chapters: [Chapter],
  choices: [PhotoId],
  a: [Ballot],
  b: [Ballot],
) {
  require make(catalog, page_count, a, chapters, choices) returns _,
    make(catalog, page_count, b, chapters, choices) returns _
  require a.size == b.size
  require every id: PhotoId {
    is_vetoed(id, a) == is_vetoed(id, b)
      and is_must_have(id, a) == is_must_have(id, b)
      and (is_vetoed(id, a) or every i, ballot in a { ballot.marks.get(id) == b[i].marks.get(id) })
  }

  claim make(catalog, page_count, a, chapters, choices)
    == make(catalog, page_count, b, chapters, choices)

  photos = allowed_in_order(catalog.photos, a)
  prove photos == allowed_in_order(catalog.photos, b)
  same_rows(photos, a, b)
  same_album(catalog, page_count, chapters, choices, a, b)
}

// Nor does it show whether someone who marked nothing has a ballot.
pub proof fn blank_ballot_is_ignored(
  catalog: Catalog,
  page_count: Size,
  chapters: [Chapter],
  choices: [PhotoId],
  a: [Ballot],
  b: [Ballot],
  at: Size,
) {
  require make(catalog, page_count, a, chapters, choices) returns _,
    make(catalog, page_count, b, chapters, choices) returns _
  require at < a.size, a[at].marks.is_empty(), b == a.without(at)
  claim make(catalog, page_count, a, chapters, choices)
    == make(catalog, page_count, b, chapters, choices)

  prove every id: PhotoId { is_vetoed(id, a) == is_vetoed(id, b) }
  prove every id: PhotoId { is_must_have(id, a) == is_must_have(id, b) }

  photos = allowed_in_order(catalog.photos, a)
  prove photos == allowed_in_order(catalog.photos, b)
  blank_is_dropped(photos, a, b, at)
  same_album(catalog, page_count, chapters, choices, a, b)
}

// The pages, the alternates and the report are those of the same wedding with no choices of cover.
pub proof fn cover_changes_nothing_else(
  catalog: Catalog,
  page_count: Size,
  ballots: [Ballot],
  chapters: [Chapter],
  choices: [PhotoId],
) {
  require make(catalog, page_count, ballots, chapters, choices) returns _,
    make(catalog, page_count, ballots, chapters, []) returns _
  claim Album { ..make(catalog, page_count, ballots, chapters, choices), cover: none }
    == make(catalog, page_count, ballots, chapters, [])
}

fn allowed_in_order(photos: [Photo], ballots: [Ballot]) -> List<Photo> {
  proved require photos.all_distinct(photo => photo.id)
  claim is_in_order(result)
  claim every photo in result { photos.has(photo) and not is_vetoed(photo.id, ballots) }
  claim every photo in photos { is_vetoed(photo.id, ballots) or result.has(photo) }

  allowed = photos.filter(photo => not ballots.any(ballot => ballot.marks.get(photo.id) == :veto))
  allowed.sorted_by(photo => (photo.taken_at, photo.id[..]))
}

// Returns their positions.
fn must_haves_among(photos: [Photo], ballots: [Ballot]) -> List<Size> {
  claim result.strictly_sorted((a, b) => a < b) and every at in result { at < photos.size }
  claim every at, photo in photos { result.has(at) == is_must_have(photo.id, ballots) }

  List
    .filled_by(photos.size, at => Size(at))
    .filter(at => ballots.any(ballot => ballot.marks.get(photos[at].id) == :must_have))
}

fn complete(start: Selection, proposed: [Size]) -> Selection {
  claim result.extends(start)
  claim if is_in_order(result.photos) {
    every at in 0..result.photos.size { result.is_settled(at) }
  }

  var chosen = copy start
  chosen.add_each(proposed)
  chosen.add_each(List.filled_by(start.photos.size, at => Size(at)))
  chosen
}

fn slots_of(chosen: Selection, take blank: Draft) -> List<Slot> {
  proved require is_in_order(chosen.photos) and chosen.photos.all_distinct(photo => photo.id)
  claim result.map(slot => slot.photo) == chosen.picked()
  claim result.size == chosen.picks.size
  claim every i, slot in result { slot.page == chosen.pages()[i] }
  claim every slot in result {
    slot.chapter == chosen.chapters.get(chapter_of(slot.photo, chosen.chapters))?.title
  }

  claim every i, slot in result {
    every id in slot.alternates {
      any photo in chosen.photos {
        photo.id == id
          and is_safe_swap(chosen.picked(), i, photo, chosen.page_count, chosen.chapters)
      }
    }
  }

  picked = chosen.picked()
  pages = chosen.pages()
  chapters = chosen.chapters
  alternates = alternates_for(chosen, blank)
  prove every i, stand_ins in alternates {
    every at in stand_ins {
      is_safe_swap(picked, i, chosen.photos[at], chosen.page_count, chosen.chapters)
    }
  } by {
    selection.stand_in_is_safe(chosen, i, at)
  }

  List.filled_by(picked.size, i => Slot {
    photo: picked[i],
    page: pages[i],
    alternates: alternates[i].map(at => chosen.photos[at].id),
    chapter: chapters.get(number_for(picked[i], chapters))?.title,
  })
}

// These are sorted, since their order in the ballots would show whose they were.
fn must_haves_missing_from(picked: [Photo], ballots: [Ballot]) -> List<PhotoId> {
  claim result.strictly_sorted((a, b) => a < b)
  claim every id: PhotoId {
    result.has(id) == (is_must_have(id, ballots) and every photo in picked { photo.id != id })
  }

  wanted = Set.of(ballots.flat_map(ballot => ballot.must_haves()))
  wanted.difference(Set.of(picked.map(photo => photo.id))).keys().sorted()
}
