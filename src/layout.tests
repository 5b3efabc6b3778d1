expect page_numbers([]) == []
expect page_numbers([:landscape, :landscape]) == [1, 2]
expect page_numbers([:portrait, :portrait, :portrait]) == [1, 1, 2]
expect page_numbers([:portrait, :landscape, :portrait, :portrait]) == [1, 2, 3, 3]

test "no page is skipped, and each has one photo or two portraits" (
  orientations: List<Orientation>,
) {
  pages = page_numbers(orientations)
  expect pages.is_sorted()
  for page in 1..=(pages.last() else 0) {
    on_page =
      orientations[(pages.find(page) else panic("skipped"))..][..pages.count(it => it == page)]
    expect on_page.size == 1 or on_page == [:portrait, :portrait]
  }
}
