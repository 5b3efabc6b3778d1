import ./album
import ./model { chapter_at, Wedding }
import ./samples { photo, Sketch }

test "the spreads have every photo in order, on pages numbered from 1" (sketch: Sketch) {
  wedding = Wedding { ..sketch.wedding(), chapters: [] }
  made = wedding.album()
  sent = for_photographer(made)
  var pages = List<Page>()
  for i, spread in sent.spreads {
    pages.push(spread.left)
    if spread.right is some(page) { pages.push(page) } else { expect i == sent.spreads.size - 1 }
  }

  expect sent.pages_used == pages.size and pages.size <= wedding.page_count
  for i, page in pages {
    expect page.number == i + 1
    orientations = page.slots.map(slot => slot.photo.orientation)
    expect orientations.size == 1 or orientations == [:portrait, :portrait]
  }

  expect pages.flat_map(page => page.slots.map(slot => slot.photo))
    == made.slots.map(slot => slot.photo)
}

test "each spread is of one chapter, and only a chapter's last page is blank" (sketch: Sketch) {
  wedding = sketch.wedding()
  made = wedding.album()
  sent = for_family(made)
  var shown = List<Photo>(), last_page = 0
  for i, spread in sent.spreads {
    for side, page in [some(spread.left), spread.right].filter_map(it => it) {
      expect page.number == 2 * i + side + 1 and not page.slots.is_empty()
      last_page = page.number
      for slot in page.slots {
        expect (spread.chapter else none) == chapter_at(slot.photo, wedding.chapters)?.title
        shown.push(slot.photo)
      }
    }

    if spread.right is none and sent.spreads.get(i + 1) is some(next) {
      expect next.chapter != spread.chapter
    }
  }

  expect sent.pages_used == last_page and last_page <= wedding.page_count
  expect shown == made.slots.map(slot => slot.photo)
}

test "a blank right page keeps its number, and each spread has its chapter's title" {
  slots = [(1, "Prep"), (3, "Vows"), (4, "Vows"), (5, "Party")].map(((page, title)) => {
    Slot { photo: photo("{page}", page), page, alternates: [], chapter: title }
  })

  sent = for_family(Album { slots, missing_guests: [], missing_must_haves: [] })
  expect sent.pages_used == 5
  expect sent.spreads.map(it => (it.left.number, it.right?.number))
    == [(1, none), (3, some(4)), (5, none)]
  expect sent.spreads.map(it => it.chapter else none) == ["Prep", "Vows", "Party"]
}

test "an album without chapters is sent with no field for them" {
  made = album.make(Catalog { photos: [photo("a", 0)] }, 2, [])
  expect json.encode(for_photographer(made))
    == `{"pages_used":1,"spreads":[{"left":{"number":1,"slots":[{"photo":{"id":"a",`
      + `"taken_at":"1970-01-01T00:00:00.000Z","orientation":"landscape","people":[]},`
      + `"alternates":[]}]},"right":null}],"left_out":{"required_guests":[],"must_haves":[]}}`
}
