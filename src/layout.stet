// How photos fall onto pages.
import ./catalog { Orientation }
import ./promises { half_pages, spread_of }

// All that a photo's page depends on: its orientation, and the number of its chapter.
pub type Shape = (Orientation, Int)

// Returns each photo's page, counting from 1. A landscape photo takes a page, and a portrait shares
// its page with the next photo if that's a portrait too. Each chapter begins on a left page.
pub fn page_numbers(shapes: [Shape]) -> List<Size> {
  claim result.size == shapes.size
  claim every page in result { page >= 1 }
  claim every i in 1..result.size {
    if shapes[i].1 != shapes[i - 1].1 {
      result[i] == 2 * spread_of(result[i - 1]) + 1
    } else {
      result[i] == result[i - 1] + 1
        or (result[i] == result[i - 1]
          and shapes[i - 1].0 == :portrait
          and shapes[i].0 == :portrait)
    }
  }

  claim every i in 2..result.size { result[i - 2] < result[i] }
  claim every i, page in result { page == (half_pages(shapes[..i + 1]) + 1) / 2 }

  var pages = List<Size>(), page = 0, has_room = false
  for at, (orientation, chapter) in shapes {
    invariant half_pages(shapes[..at]) == 2 * page - (if has_room { 1 } else { 0 })

    if at > 0 and chapter != shapes[at - 1].1 {
      page += page % 2
      has_room = false
    }

    if has_room and orientation == :portrait {
      has_room = false
    } else {
      page += 1
      has_room = orientation == :portrait
    }

    pages.push(page)
  }

  pages
}
