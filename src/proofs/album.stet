// Lemmas for the claims on `make`.
part of album

proof fn nothing_is_skipped(end: Selection, picked: [Photo]) {
  require picked == end.picks.map(at => end.photos[at])
  require every at in 0..end.photos.size { end.is_settled(at) }
  claim every photo in end.photos {
    picked.has(photo) or is_shut_out(photo, picked, end.page_count)
  }
}

proof fn must_haves_come_first(
  start: Selection,
  end: Selection,
  picked: [Photo],
  ballots: [Ballot],
) {
  require picked == end.picks.map(at => end.photos[at]), end.extends(start)
  require every at in start.picks { is_must_have(start.photos[at].id, ballots) }
  require every at, photo in start.photos {
    if is_must_have(photo.id, ballots) { start.is_settled(at) }
  }

  spec kept = only_must_haves(picked, ballots)
  claim every photo in end.photos {
    if is_must_have(photo.id, ballots) {
      picked.has(photo) or is_shut_out(photo, kept, end.page_count)
    }
  }

  first = start.picks.map(at => start.photos[at])
  prove every photo in first { kept.has(photo) }
  prove every at, photo in start.photos {
    if is_must_have(photo.id, ballots) and not start.picks.has(at) {
      is_shut_out(photo, kept, end.page_count)
    }
  } by {
    promises.stays_shut_out(photo, first, kept, end.page_count)
  }
}

proof fn one_photo_fits(photo: Photo, page_count: Int) {
  claim if page_count >= 1 { not is_shut_out(photo, [], page_count) }

  if page_count >= 1 { prove is_valid([photo], page_count) }
}
