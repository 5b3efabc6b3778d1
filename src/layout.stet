// How photos fall onto pages.
import ./catalog { Orientation }
import ./promises { half_pages }

// Returns each photo's page, counting from 1. A landscape photo takes a page, and a portrait shares
// its page with the next photo if that's a portrait too.
pub fn page_numbers(orientations: [Orientation]) -> List<Size> {
  claim result.size == orientations.size
  claim every page in result { page >= 1 }
  claim every i in 1..result.size {
    result[i] == result[i - 1] + 1
      or (result[i] == result[i - 1]
        and orientations[i - 1] == :portrait
        and orientations[i] == :portrait)
  }

  claim every i in 2..result.size { result[i - 2] < result[i] }
  claim every i, page in result { page == (half_pages(orientations[..i + 1]) + 1) / 2 }

  var pages = List<Size>(), page = 0, has_room = false
  for at, orientation in orientations {
    invariant half_pages(orientations[..at]) == 2 * page - (if has_room { 1 } else { 0 })

    if has_room and orientation == :portrait {
      has_room = false
    } else {
      page += 1
      has_room = orientation == :portrait
    }

    pages.push(page)
  }

  pages
}
