import ./samples { chapter_from, photo }

test "a photo belongs to the last chapter that has started, or else to the first" {
  chapters = [chapter_from(10), chapter_from(20), chapter_from(30)]
  photos = [-5, 10, 19, 20, 29, 30, 9_999].map(minute => photo("{minute}", minute))
  expect photos.map(it => number_for(it, chapters)) == [0, 0, 0, 1, 1, 2, 2]
  expect photo_counts(photos.reversed(), chapters) == [3, 2, 2]
  expect photo_counts(photos, []) == []
}
