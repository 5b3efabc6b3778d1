// Lemmas about how many pages some photos take.
part of promises

// The half pages that come before a next photo of this chapter.
spec fn half_pages_before(chapter: Int, shapes: [Shape]) -> Int {
  used = half_pages(shapes)
  if shapes.last() is some(last) and last.1 != chapter { (used + 3) / 4 * 4 } else { used }
}

// Whether `few` is no longer than `many`, even with the blanks before a photo of chapter `next`.
spec fn is_no_longer(few: [Shape], many: [Shape], next: Int) -> Bool {
  opaque

  half_pages(few) <= half_pages(many)
    and half_pages_before(next, few) <= half_pages_before(next, many)
}

proof fn subset_is_no_longer(few: [Photo], many: [Photo], chapters: [Chapter], next: Int) {
  require is_in_order(few), is_in_order(many), every photo in few { many.has(photo) }
  claim is_no_longer(shapes_of(few, chapters), shapes_of(many, chapters), next)
  decreases many.size

  if few.is_empty() { return }
  (most_of_few, most_of_many) = (few[..few.size - 1], many[..many.size - 1])
  last = shapes_of(many, chapters)[many.size - 1]
  prove shapes_of(many, chapters) == shapes_of(most_of_many, chapters) + [last]
  if few.last() == many.last() {
    subset_is_no_longer(most_of_few, most_of_many, chapters, last.1)
  } else {
    subset_is_no_longer(few, most_of_many, chapters, next)
  }
}

spec fn photos_in(photos: [Photo], chapters: [Chapter], number: Int) -> [Photo] {
  photos.filter(photo => chapter_of(photo, chapters) == number)
}

proof fn shapes_in_chapter(photos: [Photo], chapters: [Chapter], number: Int) {
  claim in_chapter(shapes_of(photos, chapters), number)
    == shapes_of(photos_in(photos, chapters, number), chapters)

  if not photos.is_empty() {
    shapes_in_chapter(photos[..photos.size - 1], chapters, number)
  }
}

// Adding photos to an album never makes it shorter, or any of its chapters.
pub proof fn more_take_longer(few: [Photo], many: [Photo], chapters: [Chapter], number: Int) {
  require is_in_order(few), is_in_order(many), every photo in few { many.has(photo) }
  claim half_pages(shapes_of(few, chapters)) <= half_pages(shapes_of(many, chapters))
  claim half_pages(in_chapter(shapes_of(few, chapters), number))
    <= half_pages(in_chapter(shapes_of(many, chapters), number))

  subset_is_no_longer(few, many, chapters, 0)
  subset_is_no_longer(
    photos_in(few, chapters, number),
    photos_in(many, chapters, number),
    chapters,
    0,
  )
  shapes_in_chapter(few, chapters, number)
  shapes_in_chapter(many, chapters, number)  // The same goes for the other side.
}

proof fn gap_is_no_longer(front: [Shape], gone: Shape, back: [Shape], next: Int) {
  claim is_no_longer(front + back, front + [gone] + back, next)
  decreases back.size

  if back.last() is some(last) {
    most = back[..back.size - 1]
    gap_is_no_longer(front, gone, most, last.1)
  }
}

pub proof fn removal_is_no_longer(shapes: [Shape], fewer: [Shape], slot: Int, number: Int) {
  require 0 <= slot < shapes.size, fewer == shapes.without(slot)
  claim half_pages(fewer) <= half_pages(shapes)
  claim half_pages(in_chapter(fewer, number)) <= half_pages(in_chapter(shapes, number))
  claim shapes[slot].1 == number or in_chapter(fewer, number) == in_chapter(shapes, number)

  (front, gone, back) = (shapes[..slot], shapes[slot], shapes[slot + 1..])
  prove shapes == front + [gone] + back and fewer == front + back
  gap_is_no_longer(front, gone, back, 0)  // This is for the album, and the next for one chapter.
  gap_is_no_longer(in_chapter(front, number), gone, in_chapter(back, number), 0)
}

pub spec fn is_by_chapter(shapes: [Shape]) -> Bool {
  every j in 0..shapes.size {
    every i in 0..j { shapes[i].1 <= shapes[j].1 }
  }
}

pub proof fn chapters_follow_time(a: Photo, b: Photo, chapters: [Chapter]) {
  require a.taken_at <= b.taken_at
  claim chapter_of(a, chapters) <= chapter_of(b, chapters)

  if chapters.size > 1 { chapters_follow_time(a, b, chapters[..chapters.size - 1]) }
}

pub proof fn spread_has_one_chapter(shapes: [Shape], i: Int, j: Int) {
  require 0 <= i <= j < shapes.size

  spec first = (half_pages(shapes[..i + 1]) + 3) / 4
  spec second = (half_pages(shapes[..j + 1]) + 3) / 4
  claim first < second or (first == second and shapes[i].1 == shapes[j].1)

  decreases j

  if i < j { spread_has_one_chapter(shapes, i, j - 1) }
}

// The last chapter is laid out as it would be by itself, after some whole spreads.
proof fn last_chapter_stands_alone(shapes: [Shape], number: Int, i: Int) {
  require is_by_chapter(shapes), 0 <= i < shapes.size
  require shapes[i].1 == number, shapes[shapes.size - 1].1 == number

  spec start = half_pages(shapes) - half_pages(in_chapter(shapes, number))
  claim start % 4 == 0 and 0 <= start < half_pages(shapes[..i + 1])

  decreases shapes.size

  last = shapes.size - 1
  most = shapes[..last]
  if last > 0 and shapes[last - 1].1 == number {
    last_chapter_stands_alone(most, number, min(i, last - 1))
  }
}

pub proof fn chapter_stays_within(shapes: [Shape], i: Int, j: Int) {
  require is_by_chapter(shapes), 0 <= i <= j < shapes.size, shapes[i].1 == shapes[j].1

  spec apart = (half_pages(shapes[..j + 1]) + 3) / 4 - (half_pages(shapes[..i + 1]) + 3) / 4
  claim 4 * apart < half_pages(in_chapter(shapes, shapes[j].1))

  decreases shapes.size

  last = shapes.size - 1
  if j == last {
    last_chapter_stands_alone(shapes, shapes[j].1, i)
  } else {
    // Without the last photo, the chapter is no longer than it was.
    removal_is_no_longer(shapes, shapes[..last], last, shapes[j].1)
    chapter_stays_within(shapes[..last], i, j)
  }
}
