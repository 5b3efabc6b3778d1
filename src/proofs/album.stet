// Lemmas for the claims on `make`.
part of album

proof fn nothing_is_skipped(end: Selection, picked: [Photo]) {
  require picked == end.picks.map(at => end.photos[at])
  require every at in 0..end.photos.size { end.is_settled(at) }
  claim every photo in end.photos {
    picked.has(photo) or is_shut_out(photo, picked, end.page_count, end.chapters)
  }
}

proof fn must_haves_come_first(
  start: Selection,
  end: Selection,
  picked: [Photo],
  ballots: [Ballot],
) {
  require picked == end.picks.map(at => end.photos[at]), end.extends(start)
  require every at in start.picks { is_must_have(start.photos[at].id, ballots) }
  require every at, photo in start.photos {
    if is_must_have(photo.id, ballots) { start.is_settled(at) }
  }

  spec kept = only_must_haves(picked, ballots)
  claim every photo in end.photos {
    if is_must_have(photo.id, ballots) {
      picked.has(photo) or is_shut_out(photo, kept, end.page_count, end.chapters)
    }
  }

  first = start.picks.map(at => start.photos[at])
  prove every photo in first { kept.has(photo) }
  prove every at, photo in start.photos {
    if is_must_have(photo.id, ballots) and not start.picks.has(at) {
      is_shut_out(photo, kept, end.page_count, end.chapters)
    }
  } by {
    promises.stays_shut_out(photo, first, kept, end.page_count, end.chapters)
  }
}

proof fn chapters_are_kept(end: Selection, slots: [Slot]) {
  spec shapes = promises.shapes_of(slots.map(slot => slot.photo), end.chapters)

  require is_valid(slots.map(slot => slot.photo), end.page_count, end.chapters)
  require every i, slot in slots { slot.page == (promises.half_pages(shapes[..i + 1]) + 1) / 2 }
  require every slot in slots {
    slot.chapter == end.chapters.get(chapter_of(slot.photo, end.chapters))?.title
  }

  claim keep_chapters_apart(slots, end.chapters)
  claim keep_max_spreads(slots, end.chapters)

  prove every i, slot in slots {
    shapes[i].1 == chapter_of(slot.photo, end.chapters)
      and spread_of(slot.page) == (promises.half_pages(shapes[..i + 1]) + 3) / 4
  }

  prove every j in 0..slots.size {
    every i in 0..j { shapes[i].1 <= shapes[j].1 }
  } by {
    promises.chapters_follow_time(slots[i].photo, slots[j].photo, end.chapters)
  }

  prove every i, a in slots {
    every j, b in slots {
      spread_of(a.page) != spread_of(b.page) or shapes[i].1 == shapes[j].1
    }
  } by {
    promises.spread_has_one_chapter(shapes, min(i, j), max(i, j))
  }

  prove every i, a in slots {
    every j, b in slots {
      if shapes[i].1 == shapes[j].1 {
        4 * (spread_of(b.page) - spread_of(a.page))
          < promises.half_pages(promises.in_chapter(shapes, shapes[i].1))
      }
    }
  } by {
    promises.chapter_stays_within(shapes, min(i, j), max(i, j))
  }
}

proof fn pages_are_in_order(end: Selection, made: Album) {
  spec shapes = promises.shapes_of(made.photos(), end.chapters)

  require is_valid(made.photos(), end.page_count, end.chapters)
  require every slot in made.slots { 1 <= slot.page <= end.page_count }
  require every i, slot in made.slots {
    slot.page == (promises.half_pages(shapes[..i + 1]) + 1) / 2
  }

  claim made.fits(end.page_count, end.chapters)
}

proof fn one_photo_fits(photo: Photo, page_count: Int, chapters: [Chapter]) {
  claim if page_count >= 1 { not is_shut_out(photo, [], page_count, chapters) }

  if page_count >= 1 { prove is_valid([photo], page_count, chapters) }
}

proof fn same_album(
  catalog: Catalog,
  page_count: Size,
  chapters: [Chapter],
  choices: [PhotoId],
  a: [Ballot],
  b: [Ballot],
) {
  require make(catalog, page_count, a, chapters, choices) returns _,
    make(catalog, page_count, b, chapters, choices) returns _
  require every id: PhotoId { is_must_have(id, a) == is_must_have(id, b) }

  spec photos = allowed_in_order(catalog.photos, a)

  require photos == allowed_in_order(catalog.photos, b)
  require marked_rows(photos, a) == marked_rows(photos, b)

  claim make(catalog, page_count, a, chapters, choices)
    == make(catalog, page_count, b, chapters, choices)

  same_members_sorted(must_haves_among(photos, a), must_haves_among(photos, b), (x, y) => x < y)
  (first, second) = (
    make(catalog, page_count, a, chapters, choices),
    make(catalog, page_count, b, chapters, choices),
  )
  prove first.slots == second.slots

  same_members_sorted(first.missing_must_haves, second.missing_must_haves, (x, y) => x < y)
}

proof fn same_rows(photos: [Photo], a: [Ballot], b: [Ballot]) {
  require a.size == b.size
  require every i, ballot in a {
    every photo in photos { ballot.marks.get(photo.id) == b[i].marks.get(photo.id) }
  }

  claim marked_rows(photos, a) == marked_rows(photos, b)

  if a.is_empty() { return }
  last = a.size - 1
  same_rows(photos, a[..last], b[..last])
  prove photos.map(photo => a[last].marks.get(photo.id))
    == photos.map(photo => b[last].marks.get(photo.id))
}

proof fn blank_is_dropped(photos: [Photo], a: [Ballot], b: [Ballot], at: Size) {
  require at < a.size, a[at].marks.is_empty(), b == a.without(at)
  claim marked_rows(photos, a) == marked_rows(photos, b)

  last = a.size - 1
  if at == last {
    same_rows(photos, a[..last], b)
  } else {
    blank_is_dropped(photos, a[..last], b[..last - 1], at)
    prove photos.map(photo => a[last].marks.get(photo.id))
      == photos.map(photo => b[last - 1].marks.get(photo.id))
  }
}
