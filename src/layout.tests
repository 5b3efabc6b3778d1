fn in_one_chapter(orientations: [Orientation]) -> List<Size> {
  page_numbers(orientations.map(orientation => (orientation, 0)))
}

expect in_one_chapter([]) == []
expect in_one_chapter([:landscape, :landscape]) == [1, 2]
expect in_one_chapter([:portrait, :portrait, :portrait]) == [1, 1, 2]
expect in_one_chapter([:portrait, :landscape, :portrait, :portrait]) == [1, 2, 3, 3]

test "no page is skipped, and each has one photo or two portraits" (
  orientations: List<Orientation>,
) {
  pages = in_one_chapter(orientations)
  expect pages.is_sorted()
  for page in 1..=(pages.last() else 0) {
    on_page =
      orientations[(pages.find(page) else panic("skipped"))..][..pages.count(it => it == page)]
    expect on_page.size == 1 or on_page == [:portrait, :portrait]
  }
}

test "each chapter begins on the left page of a new spread" {
  expect page_numbers([(:portrait, 0), (:portrait, 1), (:portrait, 1)]) == [1, 3, 3]
  expect page_numbers([(:landscape, 0), (:portrait, 0), (:portrait, 1)]) == [1, 2, 3]
  expect page_numbers([(:landscape, 2), (:landscape, 7)]) == [1, 3]
}
