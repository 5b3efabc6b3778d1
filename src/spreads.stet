// An album as it's sent: in two-page spreads.
import json { Json }
import ./album { Album, Slot }
import ./catalog { Name, Photo, PhotoId }

pub data SlotResponse is Json { photo: Photo, alternates: List<PhotoId>? }
pub data Page is Json { number: Int, slots: List<SlotResponse> }

// The last spread's right page may be blank.
pub data Spread { left: Page, right: Page? }
pub Spread is Json { writes_null = true }

pub data LeftOut is Json { required_guests: List<Name>, must_haves: List<PhotoId> }
pub data AlbumResponse is Json { pages_used: Int, spreads: List<Spread>, left_out: LeftOut? }

// The family gets neither the report nor the alternates, which would help them to guess at vetoes.
pub fn for_family(album: Album) -> AlbumResponse {
  claim result.left_out is none

  pages = pages_of(album, slot => SlotResponse { photo: slot.photo, alternates: none })
  AlbumResponse { pages_used: pages.size, spreads: paired(pages), left_out: none }
}

pub fn for_photographer(album: Album) -> AlbumResponse {
  claim result.left_out?.required_guests == album.missing_guests
  claim result.left_out?.must_haves == album.missing_must_haves

  pages = pages_of(album, slot => SlotResponse { photo: slot.photo, alternates: slot.alternates })
  left_out = LeftOut { required_guests: album.missing_guests, must_haves: album.missing_must_haves }
  AlbumResponse { pages_used: pages.size, spreads: paired(pages), left_out }
}

fn pages_of(album: Album, show: fn(Slot) -> SlotResponse) -> List<Page> {
  album.slots
    .chunks_by(slot => slot.page)
    .map(slots => Page { number: slots[0].page, slots: slots.map(show) })
}

fn paired(pages: [Page]) -> List<Spread> {
  pages.chunks(2).map(pair => Spread { left: pair[0], right: pair.get(1) })
}
