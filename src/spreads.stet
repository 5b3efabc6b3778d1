// An album as it's sent: in two-page spreads.
import json { Json }
import ./album { Album }
import ./catalog { Name, Photo, PhotoId }

pub data SlotResponse is Json { photo: Photo }
pub data Page is Json { number: Int, slots: List<SlotResponse> }

// The last spread's right page may be blank.
pub data Spread { left: Page, right: Page? }
pub Spread is Json { writes_null = true }

pub data LeftOut is Json { required_guests: List<Name>, must_haves: List<PhotoId> }
pub data AlbumResponse is Json { pages_used: Int, spreads: List<Spread>, left_out: LeftOut? }

pub fn for_family(album: Album) -> AlbumResponse {
  claim result.left_out is none

  pages = pages_of(album)
  AlbumResponse { pages_used: pages.size, spreads: paired(pages), left_out: none }
}

pub fn for_photographer(album: Album) -> AlbumResponse {
  claim result.left_out?.required_guests == album.missing_guests
  claim result.left_out?.must_haves == album.missing_must_haves

  left_out = LeftOut { required_guests: album.missing_guests, must_haves: album.missing_must_haves }
  AlbumResponse { ..for_family(album), left_out }
}

fn pages_of(album: Album) -> List<Page> {
  album.slots.chunks_by(slot => slot.page).map(slots => {
    Page { number: slots[0].page, slots: slots.map(slot => SlotResponse { photo: slot.photo }) }
  })
}

fn paired(pages: [Page]) -> List<Spread> {
  pages.chunks(2).map(pair => Spread { left: pair[0], right: pair.get(1) })
}
