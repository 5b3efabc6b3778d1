// An album as it's sent: in two-page spreads.
import json { Json }
import ./album { Album, make, Slot }
import ./ballot { Ballot }
import ./catalog { Catalog, Name, Photo, PhotoId }

pub data SlotResponse is Json { photo: Photo, alternates: List<PhotoId>? }
pub data Page is Json { number: Int, slots: List<SlotResponse> }

// The last spread's right page may be blank.
pub data Spread { left: Page, right: Page? }
pub Spread is Json { writes_null = true }

pub data LeftOut is Json { required_guests: List<Name>, must_haves: List<PhotoId> }
pub data AlbumResponse is Json { pages_used: Int, spreads: List<Spread>, left_out: LeftOut? }

pub spec fn pages_in(spreads: [Spread]) -> [Page] {
  spreads.flat_map(it => if it.right is some(right) { [it.left, right] } else { [it.left] })
}

// Each slot that's sent, in order, beside the number of its page.
pub spec fn slots_in(pages: [Page]) -> [(Int, SlotResponse)] {
  pages.flat_map(page => page.slots.map(slot => (page.number, slot)))
}

// Whether the reply has just the album's photos, in order, each on its page.
pub spec fn AlbumResponse.shows(self, album: Album) -> Bool {
  pages = pages_in(@spreads)
  sent = slots_in(pages)
  sent.size == album.slots.size
    and every i, slot in album.slots { sent[i].0 == slot.page and sent[i].1.photo == slot.photo }
    and @pages_used == pages.size
    and every i in 1..@spreads.size { @spreads[i - 1].right is not none }
    and if is_paged(album.slots) {
      pages.size == (album.slots.last()?.page else 0)
        and every i, page in pages { page.number == i + 1 }
    }
}

pub spec fn AlbumResponse.has_only_photos(self) -> Bool {
  @left_out is none and every sent in slots_in(pages_in(@spreads)) { sent.1.alternates is none }
}

// Whether the reply has the album's alternates and its report.
pub spec fn AlbumResponse.has_advice_of(self, album: Album) -> Bool {
  @left_out?.required_guests == album.missing_guests
    and @left_out?.must_haves == album.missing_must_haves
    and every i, sent in slots_in(pages_in(@spreads)) {
      sent.1.alternates == album.slots.get(i)?.alternates
    }
}

// Whether the pages count up from 1 with no gaps, as `album.make` claims that they do.
pub spec fn is_paged(slots: [Slot]) -> Bool {
  (slots.is_empty() or slots[0].page == 1)
    and every i in 1..slots.size { 0 <= slots[i].page - slots[i - 1].page <= 1 }
}

// The family gets neither the report nor the alternates, which would help them to guess at vetoes.
pub fn for_family(album: Album) -> AlbumResponse {
  claim result.shows(album) and result.has_only_photos()

  pages = pages_of(album.slots, with_alternates: false)
  AlbumResponse { pages_used: pages.size, spreads: paired(pages), left_out: none }
}

pub fn for_photographer(album: Album) -> AlbumResponse {
  claim result.shows(album) and result.has_advice_of(album)

  pages = pages_of(album.slots, with_alternates: true)
  left_out = LeftOut { required_guests: album.missing_guests, must_haves: album.missing_must_haves }
  AlbumResponse { pages_used: pages.size, spreads: paired(pages), left_out }
}

// So the reply never has more pages than the photographer set.
pub proof fn sent_pages_fit(
  catalog: Catalog,
  page_count: Size,
  ballots: [Ballot],
  sent: AlbumResponse,
) {
  require sent.shows(make(catalog, page_count, ballots))
  claim sent.pages_used <= page_count and pages_in(sent.spreads).size == sent.pages_used
  claim every i, page in pages_in(sent.spreads) { page.number == i + 1 }
}

fn response_for(slot: Slot, with_alternates: Bool) -> SlotResponse {
  SlotResponse {
    photo: slot.photo,
    alternates: if with_alternates { slot.alternates } else { none },
  }
}

fn pages_of(slots: [Slot], with_alternates: Bool) -> List<Page> {
  claim slots_in(result) == slots.map(slot => (slot.page, response_for(slot, with_alternates)))
  claim if is_paged(slots) {
    result.size == (slots.last()?.page else 0) and every i, page in result { page.number == i + 1 }
  }

  var pages = List<Page>()
  for at, slot in slots {
    invariant slots_in(pages) == slots[..at].map(it => (it.page, response_for(it, with_alternates)))

    if pages.last()?.number != slot.page { pages.push(Page { number: slot.page, slots: [] }) }
    spec before = pages
    pages[pages.size - 1].slots.push(response_for(slot, with_alternates))
    proof one_more_slot(before, pages, response_for(slot, with_alternates))
  }

  pages
}

proof fn one_more_slot(before: [Page], after: [Page], sent: SlotResponse) {
  spec last = before.size - 1

  require last >= 0, after.size == before.size, after[..last] == before[..last]
  require after[last].number == before[last].number,
    after[last].slots == before[last].slots + [sent]

  claim slots_in(after) == slots_in(before) + [(before[last].number, sent)]
}

fn paired(pages: [Page]) -> List<Spread> {
  claim pages_in(result) == pages
  claim every i in 1..result.size { result[i - 1].right is not none }

  var spreads = List<Spread>()
  for i in 0..pages.size.ceil_div(2) {
    spreads.push(Spread { left: pages[2 * i], right: pages.get(2 * i + 1) })
  }

  spreads
}
