import ./album
import ./samples { Sketch }

test "the spreads have every photo in order, on pages numbered from 1" (sketch: Sketch) {
  made = album.make(sketch.catalog(), sketch.page_count, sketch.ballots())
  sent = for_photographer(made)
  var pages = List<Page>()
  for i, spread in sent.spreads {
    pages.push(spread.left)
    if spread.right is some(page) { pages.push(page) } else { expect i == sent.spreads.size - 1 }
  }

  expect sent.pages_used == pages.size and pages.size <= sketch.page_count
  for i, page in pages {
    expect page.number == i + 1
    orientations = page.slots.map(slot => slot.photo.orientation)
    expect orientations.size == 1 or orientations == [:portrait, :portrait]
  }

  expect pages.flat_map(page => page.slots.map(slot => slot.photo))
    == made.slots.map(slot => slot.photo)
}
