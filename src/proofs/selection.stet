// Lemmas that put what a Selection does in the words of promises.stet.
part of selection

pub proof fn stays_settled(earlier: Selection, later: Selection, at: Int) {
  about later.extends(earlier), earlier.is_settled(at)
  claim if later.extends(earlier) and earlier.is_settled(at) { later.is_settled(at) }

  if not later.extends(earlier) or not earlier.is_settled(at) or earlier.picks.has(at) { return }
  promises.stays_shut_out(
    later.photos[at],
    earlier.picks.map(pick => earlier.photos[pick]),
    later.picks.map(pick => later.photos[pick]),
    later.page_count,
    later.chapters,
  )
}

proof fn overflow_settles(selection: Selection, at: Size, larger: [Size]) {
  spec photos = selection.photos

  require at < photos.size, every pick in larger { pick == at or selection.picks.has(pick) }
  require every j in 0..larger.size {
    every i in 0..j { larger[i] < larger[j] }
  }

  spec shapes = larger.map(pick => selection.shapes[pick])
  spec number = selection.shapes[at].1

  require half_pages(shapes) > 2 * selection.page_count
    or not is_within_max_spreads(shapes, selection.chapters, number)

  claim if is_in_order(photos) { selection.is_settled(at) }

  if not is_in_order(photos) { return }
  too_many = larger.map(pick => photos[pick])
  picked = selection.picks.map(pick => photos[pick])
  prove shapes == shapes_of(too_many, selection.chapters)
  prove every rival: List<Photo> {
    if is_in_order(rival) and rival.has(photos[at]) and every other in picked { rival.has(other) } {
      not is_valid(rival, selection.page_count, selection.chapters)
    }
  } by {
    promises.more_take_longer(too_many, rival, selection.chapters, number)
  }
}

proof fn picks_in_chapter(shapes: [Shape], picks: [Size], number: Int) {
  require every at in picks { at < shapes.size }
  claim promises.in_chapter(picks.map(at => shapes[at]), number)
    == picks.filter(at => shapes[at].1 == number).map(at => shapes[at])

  if not picks.is_empty() { picks_in_chapter(shapes, picks[..picks.size - 1], number) }
}

proof fn other_chapters_fit(selection: Selection, larger: [Size], slot: Int) {
  require 0 <= slot < larger.size, larger.without(slot) == selection.picks
  require every at in larger { at < selection.shapes.size }

  spec shapes = larger.map(at => selection.shapes[at])
  claim every number in 0..selection.chapters.size {
    number == shapes[slot].1 or is_within_max_spreads(shapes, selection.chapters, number)
  } by {
    promises.removal_is_no_longer(
      shapes,
      selection.picks.map(at => selection.shapes[at]),
      slot,
      number,
    )
  }
}

pub proof fn stand_in_is_safe(selection: Selection, slot: Size, at: Size) {
  require is_in_order(selection.photos), selection.photos.all_distinct(photo => photo.id)
  require selection.can_stand_in(slot, at)
  claim is_safe_swap(
    selection.picked(),
    slot,
    selection.photos[at],
    selection.page_count,
    selection.chapters,
  )

  picked = selection.picked()
  swapped = picked.with_item_at(slot, selection.photos[at])
  prove is_in_order(swapped)
}
