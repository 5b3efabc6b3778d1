// What `make` promises of every album, in the words of promises.stet. This shares no code with the
// picker.
part of album

pub spec fn Album.keeps_promises(
  self,
  catalog: Catalog,
  page_count: Int,
  ballots: [Ballot],
  chapters: [Chapter],
  cover_choices: [PhotoId],
) -> Bool {
  @honors_vetoes(catalog, ballots)
    and @fits(page_count, chapters)
    and keep_chapters_apart(@slots, chapters)
    and keep_max_spreads(@slots, chapters)
    and is_valid(@photos(), page_count, chapters)
    and @is_full(catalog, page_count, ballots, chapters)
    and @has_safe_alternates(catalog, page_count, chapters)
    and @reports_omissions(catalog, ballots)
    and @reports_short_chapters(chapters)
    and @has_safe_cover(catalog, ballots, cover_choices)
    and @has_best_cover(catalog, ballots, cover_choices)
}

pub spec fn Inputs.allow(self, made: Album) -> Bool {
  opaque

  made.keeps_promises(@catalog, @page_count, @ballots, @chapters, @cover_choices)
}

pub spec fn Album.photos(self) -> [Photo] { @slots.map(slot => slot.photo) }

spec fn Album.honors_vetoes(self, catalog: Catalog, ballots: [Ballot]) -> Bool {
  every slot in @slots {
    catalog.photos.has(slot.photo)
      and not is_vetoed(slot.photo.id, ballots)
      and every id in slot.alternates { not is_vetoed(id, ballots) }
  }
}

// The page count can't be met by crowding the pages, or by starting a chapter partway through a
// spread.
spec fn Album.fits(self, page_count: Int, chapters: [Chapter]) -> Bool {
  every slot in @slots { 1 <= slot.page <= page_count }
    and (@slots.is_empty() or @slots[0].page == 1)
    and every i in 2..@slots.size { @slots[i - 2].page < @slots[i].page }
    and every i in 1..@slots.size {
      (earlier, later) = (@slots[i - 1], @slots[i])
      are_portraits =
        earlier.photo.orientation == :portrait and later.photo.orientation == :portrait
      if chapter_of(later.photo, chapters) != chapter_of(earlier.photo, chapters) {
        later.page == 2 * spread_of(earlier.page) + 1
      } else {
        later.page == earlier.page + 1 or (later.page == earlier.page and are_portraits)
      }
    }
}

spec fn keep_chapters_apart(slots: [Slot], chapters: [Chapter]) -> Bool {
  every slot in slots {
    slot.chapter == chapters.get(chapter_of(slot.photo, chapters))?.title
  }
    and every a in slots {
      every b in slots {
        if spread_of(a.page) == spread_of(b.page) {
          chapter_of(a.photo, chapters) == chapter_of(b.photo, chapters)
        }
      }
    }
}

spec fn keep_max_spreads(slots: [Slot], chapters: [Chapter]) -> Bool {
  every a in slots {
    every b in slots {
      number = chapter_of(a.photo, chapters)
      if chapter_of(b.photo, chapters) == number
          and chapters.get(number)?.max_spreads is some(limit) {
        spread_of(b.page) - spread_of(a.page) < limit
      }
    }
  }
}

// A photo is left out only if it's vetoed or can't go in, and a must-have gives way only to other
// must-haves.
spec fn Album.is_full(
  self,
  catalog: Catalog,
  page_count: Int,
  ballots: [Ballot],
  chapters: [Chapter],
) -> Bool {
  every photo in catalog.photos {
    if not @photos().has(photo) and not is_vetoed(photo.id, ballots) {
      is_shut_out(photo, @photos(), page_count, chapters)
        and if is_must_have(photo.id, ballots) {
          is_shut_out(photo, only_must_haves(@photos(), ballots), page_count, chapters)
        }
    }
  }
}

spec fn Album.has_safe_alternates(
  self,
  catalog: Catalog,
  page_count: Int,
  chapters: [Chapter],
) -> Bool {
  every i, slot in @slots {
    every id in slot.alternates {
      any photo in catalog.photos {
        photo.id == id and is_safe_swap(@photos(), i, photo, page_count, chapters)
      }
    }
  }
}

spec fn Album.reports_omissions(self, catalog: Catalog, ballots: [Ballot]) -> Bool {
  every guest: Name {
    @missing_guests.has(guest)
      == (catalog.required_guests.has(guest)
        and every slot in @slots { not slot.photo.people.has(guest) })
  }
    and every id: PhotoId {
      @missing_must_haves.has(id)
        == (is_must_have(id, ballots) and every slot in @slots { slot.photo.id != id })
    }
}

spec fn Album.reports_short_chapters(self, chapters: [Chapter]) -> Bool {
  match @short_chapters {
    some(titles) => not chapters.is_empty() and titles == short_titles(@photos(), chapters)
    none => chapters.is_empty()
  }
}

spec fn Album.has_safe_cover(
  self,
  catalog: Catalog,
  ballots: [Ballot],
  choices: [PhotoId],
) -> Bool {
  some(some(front)) = @cover else return true
  catalog.photos.has(front) and choices.has(front.id) and can_be_cover(front, @photos(), ballots)
}

// A choice that could be used gives way only to an earlier one.
spec fn Album.has_best_cover(
  self,
  catalog: Catalog,
  ballots: [Ballot],
  choices: [PhotoId],
) -> Bool {
  (@cover is none) == choices.is_empty() and every rank, id in choices {
    every photo in catalog.photos {
      if photo.id == id and can_be_cover(photo, @photos(), ballots) {
        @cover is some(some(front)) and any i in 0..=rank { choices[i] == front.id }
      }
    }
  }
}
