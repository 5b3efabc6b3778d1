// Three things that make no difference to an album: who vetoed a photo, a blank ballot, and the
// choices of cover, apart from the cover itself.
part of album

// The album is the same whoever vetoed a photo, and whatever else anyone marked it, so long as it's
// a must-have in both cases or in neither.
pub proof fn who_vetoed_is_hidden(
  catalog: Catalog,
  page_count: Size,
  chapters: [Chapter],
  choices: [PhotoId],
  a: [Ballot],
  b: [Ballot],
) {
  require make(catalog, page_count, a, chapters, choices) returns _,
    make(catalog, page_count, b, chapters, choices) returns _
  require a.size == b.size
  require every id: PhotoId {
    is_vetoed(id, a) == is_vetoed(id, b)
      and is_must_have(id, a) == is_must_have(id, b)
      and (is_vetoed(id, a) or every i, ballot in a { ballot.marks.get(id) == b[i].marks.get(id) })
  }

  claim make(catalog, page_count, a, chapters, choices)
    == make(catalog, page_count, b, chapters, choices)

  photos = allowed_in_order(catalog.photos, a)
  prove photos == allowed_in_order(catalog.photos, b)
  same_rows(photos, a, b)
  same_album(catalog, page_count, chapters, choices, a, b)
}

// Nor does it show whether someone who marked nothing has a ballot.
pub proof fn blank_ballot_is_ignored(
  catalog: Catalog,
  page_count: Size,
  chapters: [Chapter],
  choices: [PhotoId],
  a: [Ballot],
  b: [Ballot],
  at: Size,
) {
  require make(catalog, page_count, a, chapters, choices) returns _,
    make(catalog, page_count, b, chapters, choices) returns _
  require at < a.size, a[at].marks.is_empty(), b == a.without(at)
  claim make(catalog, page_count, a, chapters, choices)
    == make(catalog, page_count, b, chapters, choices)

  prove every id: PhotoId { is_vetoed(id, a) == is_vetoed(id, b) }
  prove every id: PhotoId { is_must_have(id, a) == is_must_have(id, b) }

  photos = allowed_in_order(catalog.photos, a)
  prove photos == allowed_in_order(catalog.photos, b)
  blank_is_dropped(photos, a, b, at)
  same_album(catalog, page_count, chapters, choices, a, b)
}

// The pages, the alternates and the report are those of the same wedding with no choices of cover.
pub proof fn cover_changes_nothing_else(
  catalog: Catalog,
  page_count: Size,
  ballots: [Ballot],
  chapters: [Chapter],
  choices: [PhotoId],
) {
  require make(catalog, page_count, ballots, chapters, choices) returns _,
    make(catalog, page_count, ballots, chapters, []) returns _
  claim Album { ..make(catalog, page_count, ballots, chapters, choices), cover: none }
    == make(catalog, page_count, ballots, chapters, [])
}
