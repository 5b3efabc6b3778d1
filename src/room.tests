import ./model { in_order, Wedding }
import ./samples { chapter_from, photo, Sketch }
import ./selection { Selection }

type PhotoNumber = Int where 0 <= it < 10

// Each step takes a photo out if it's in, and otherwise puts it in if it can go.
test "a photo fits just when a Selection would take it" (sketch: Sketch, steps: List<PhotoNumber>) {
  Wedding { catalog, page_count, chapters, .. } = sketch.wedding()
  photos = in_order(catalog.photos)
  var room = Room(photos, page_count, chapters)
  var selection = Selection(photos, page_count, chapters)
  for moved in steps.filter(at => at < photos.size) {
    if selection.picks.has(moved) {
      others = selection.picks.filter(at => at != moved)
      selection = Selection(photos, page_count, chapters)
      selection.add_each(others)
      room.remove(moved)
    } else if selection.add(moved) {
      room.add(moved)
    }

    expect room.picks == selection.picks
    for at in 0..photos.size {
      var trial = copy selection
      expect room.fits(at) == trial.add(at)
    }
  }
}

test "a portrait may take no page, and a landscape that parts two portraits takes two" {
  var photos = List.filled_by(5, i => photo("{i}", i, :portrait))
  photos[1].orientation = :landscape
  var room = Room(photos, 9, [chapter_from(0), chapter_from(4)])
  room.add(0)
  expect [1, 2, 4].map(at => room.pages_for(at)) == [1, 0, 1]
  room.add(2)
  expect [0, 1, 3].map(at => room.pages_for(at)) == [0, 2, 1]
}
