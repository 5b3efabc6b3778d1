// An album as it's sent: in two-page spreads.
part proofs/spreads

import json { Json }
import ./album { Album, make, Slot }
import ./ballot { Ballot }
import ./catalog { Catalog, Label, Name, Photo, PhotoId }
import ./chapter { Chapter }
import ./promises { spread_of }

pub data SlotResponse is Json { photo: Photo, alternates: List<PhotoId>? }
pub data Page is Json { number: Int, slots: List<SlotResponse> }

// A chapter's last right page may be blank. Without chapters, `chapter` is left out and not null.
pub data Spread { chapter: Label??, left: Page, right: Page? }
pub Spread is Json { writes_null = true }

pub data LeftOut is Json {
  required_guests: List<Name>,
  must_haves: List<PhotoId>,
  chapters: List<Label>?,
}

// `cover` is left out if there were no choices, and null if none of them could be used.
pub data AlbumResponse is Json {
  cover: Photo??,
  pages_used: Int,
  spreads: List<Spread>,
  left_out: LeftOut?,
}

pub spec fn pages_in(spreads: [Spread]) -> [Page] {
  spreads.flat_map(it => if it.right is some(right) { [it.left, right] } else { [it.left] })
}

// Each slot that's sent, in order, beside the number of its page.
pub spec fn slots_in(pages: [Page]) -> [(Int, SlotResponse)] {
  pages.flat_map(page => page.slots.map(slot => (page.number, slot)))
}

// Whether the reply has the album's cover, and just its photos, in order, each on its page.
pub spec fn AlbumResponse.shows(self, album: Album) -> Bool {
  pages = pages_in(@spreads)
  sent = slots_in(pages)
  sent.size == album.slots.size
    and @cover == album.cover
    and every i, slot in album.slots { sent[i].0 == slot.page and sent[i].1.photo == slot.photo }
    and @pages_used == (album.slots.last()?.page else 0)
    and every page in pages { not page.slots.is_empty() }
    and if is_paged(album.slots) {
      @spreads.size == spread_of(@pages_used)
        and are_numbered(@spreads)
        and are_titled(@spreads, album.slots)
    }
    and if has_no_blanks(album.slots) {
      pages.size == @pages_used and every i, page in pages { page.number == i + 1 }
    }
}

pub spec fn are_numbered(spreads: [Spread]) -> Bool {
  every i, spread in spreads {
    spread.left.number == 2 * i + 1 and if spread.right is some(right) { right.number == 2 * i + 2 }
  }
}

// Whether each spread is sent under the chapter of every photo on it.
pub spec fn are_titled(spreads: [Spread], slots: [Slot]) -> Bool {
  every i, spread in spreads {
    every slot in slots {
      if spread_of(slot.page) == i + 1 {
        if slot.chapter is none {
          spread.chapter is none
        } else {
          spread.chapter == some(slot.chapter)
        }
      }
    }
  }
}

pub spec fn AlbumResponse.has_only_photos(self) -> Bool {
  @left_out is none and every sent in slots_in(pages_in(@spreads)) { sent.1.alternates is none }
}

// Whether the reply has the album's alternates and its report.
pub spec fn AlbumResponse.has_advice_of(self, album: Album) -> Bool {
  @left_out?.required_guests == album.missing_guests
    and @left_out?.must_haves == album.missing_must_haves
    and @left_out?.chapters == album.short_chapters
    and every i, sent in slots_in(pages_in(@spreads)) {
      sent.1.alternates == album.slots.get(i)?.alternates
    }
}

// Whether the pages count up from 1, skipping only right pages, and each chapter begins a spread,
// as `album.make` claims.
pub spec fn is_paged(slots: [Slot]) -> Bool {
  (slots.is_empty() or slots[0].page == 1) and every i in 1..slots.size {
    (earlier, later) = (slots[i - 1], slots[i])
    later.page == 2 * spread_of(earlier.page) + 1
      or (later.chapter == earlier.chapter and 0 <= later.page - earlier.page <= 1)
  }
}

// `is_paged` doesn't make this redundant. That lets any right page be blank, so it only gives the
// number of spreads. This gives the number of pages, and that none is skipped, whatever the slots'
// titles are. `sent_pages_fit` claims that of a wedding without chapters.
pub spec fn has_no_blanks(slots: [Slot]) -> Bool {
  (slots.is_empty() or slots[0].page == 1)
    and every i in 1..slots.size { 0 <= slots[i].page - slots[i - 1].page <= 1 }
}

// The family gets neither the report nor the alternates, which would help them to guess at vetoes.
pub fn for_family(album: Album) -> AlbumResponse {
  claim result.shows(album) and result.has_only_photos()

  laid_out(album, with_alternates: false)
}

pub fn for_photographer(album: Album) -> AlbumResponse {
  claim result.shows(album) and result.has_advice_of(album)

  left_out = LeftOut {
    required_guests: album.missing_guests,
    must_haves: album.missing_must_haves,
    chapters: album.short_chapters,
  }

  AlbumResponse { ..laid_out(album, with_alternates: true), left_out }
}

fn laid_out(album: Album, with_alternates: Bool) -> AlbumResponse {
  claim result.shows(album)

  spreads = paired(pages_of(album.slots, with_alternates), album.slots)
  proof titled_by_left_pages(spreads, album.slots)
  AlbumResponse {
    cover: album.cover,
    pages_used: album.slots.last()?.page else 0,
    spreads,
    left_out: none,
  }
}

// So the reply never has more pages than the photographer set.
pub proof fn sent_pages_fit(
  catalog: Catalog,
  page_count: Size,
  ballots: [Ballot],
  chapters: [Chapter],
  cover_choices: [PhotoId],
  sent: AlbumResponse,
) {
  require sent.shows(make(catalog, page_count, ballots, chapters, cover_choices))
  claim sent.pages_used <= page_count and sent.spreads.size == spread_of(sent.pages_used)
  claim are_numbered(sent.spreads)
  claim if chapters.is_empty() {
    pages_in(sent.spreads).size == sent.pages_used
      and every i, page in pages_in(sent.spreads) { page.number == i + 1 }
  }
}

fn response_for(slot: Slot, with_alternates: Bool) -> SlotResponse {
  SlotResponse {
    photo: slot.photo,
    alternates: if with_alternates { slot.alternates } else { none },
  }
}

spec fn skip_only_right_pages(pages: [Page]) -> Bool {
  (pages.is_empty() or pages[0].number == 1) and every i in 1..pages.size {
    (earlier, later) = (pages[i - 1].number, pages[i].number)
    later == earlier + 1 or later == 2 * spread_of(earlier) + 1
  }
}

fn pages_of(slots: [Slot], with_alternates: Bool) -> List<Page> {
  claim slots_in(result) == slots.map(slot => (slot.page, response_for(slot, with_alternates)))
  claim if is_paged(slots) {
    result.last()?.number == slots.last()?.page and skip_only_right_pages(result)
  }

  claim every page in result { not page.slots.is_empty() }
  claim every page in result {
    any slot in slots { slot.page == page.number }
  }

  claim if has_no_blanks(slots) {
    result.size == (slots.last()?.page else 0) and every i, page in result { page.number == i + 1 }
  }

  var pages = List<Page>()
  for at, slot in slots {
    invariant slots_in(pages) == slots[..at].map(it => (it.page, response_for(it, with_alternates)))

    if pages.last()?.number != slot.page { pages.push(Page { number: slot.page, slots: [] }) }
    spec before = pages
    pages[pages.size - 1].slots.push(response_for(slot, with_alternates))
    proof one_more_slot(before, pages, response_for(slot, with_alternates))
  }

  pages
}

fn paired(pages: [Page], slots: [Slot]) -> List<Spread> {
  claim pages_in(result) == pages
  claim every spread in result {
    pages.has(spread.left) and spread.chapter == title_on(spread.left.number, slots)
  }

  claim if skip_only_right_pages(pages) {
    are_numbered(result) and result.size == spread_of(pages.last()?.number else 0)
  }

  var spreads = List<Spread>()
  for page in pages {
    spec before = spreads
    if page.number % 2 == 0 and spreads.last() is some(Spread { right: none, .. }) {
      spreads[spreads.size - 1].right = page
      proof one_more_page(before, spreads, page)
    } else {
      spreads.push(Spread { chapter: title_on(page.number, slots), left: page, right: none })
    }
  }

  spreads
}

fn title_on(page: Int, slots: [Slot]) -> Label?? {
  title = try slots.first_where(slot => slot.page == page)?.chapter
  some(some(title))
}
