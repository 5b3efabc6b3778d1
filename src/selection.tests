import ./samples { chapter_from, photo }

test "a photo goes in once, in order, and keeps its near duplicates out" {
  photos = [photo("a", 0, group: "g"), photo("b", 1, group: "g"), photo("c", 2), photo("d", 3)]
  var selection = Selection(photos, 9, [])
  expect selection.add(3) and selection.add(1) and selection.add(2)
  expect not selection.add(0) and not selection.add(2)
  expect selection.picks == [1, 2, 3]
}

test "a landscape photo between two portraits needs two more pages" {
  photos = [photo("a", 0, :portrait), photo("b", 1), photo("c", 2, :portrait), photo("d", 3)]
  var selection = Selection(photos, 2, [])
  expect selection.add(0) and selection.add(2)
  expect not selection.add(1) and selection.add(3)
  expect selection.pages() == [1, 1, 2]
}

test "a blank page counts, unless it ends the album" {
  photos = [photo("a", 0), photo("b", 1), photo("c", 2)]
  chapters = [chapter_from(0), chapter_from(1)]
  var selection = Selection(photos, 3, chapters)
  expect selection.add(1) and selection.add(0) and not selection.add(2)
  expect selection.pages() == [1, 3]
}

test "a chapter's one spread holds four portraits, or two pages of any kind" {
  var photos = List.filled_by(7, i => photo("{i}", i, :portrait))
  photos[1].orientation = :landscape
  chapters = [chapter_from(0, max_spreads: 1), chapter_from(6)]
  var selection = Selection(photos, 9, chapters)
  expect selection.add(0) and selection.add(2) and not selection.add(1)
  expect selection.add(3) and selection.add(4) and not selection.add(5) and selection.add(6)
  expect selection.pages() == [1, 1, 2, 2, 3]
}
