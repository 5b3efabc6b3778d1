// Lemmas that put what a Selection does in the words of promises.stet.
part of selection

pub proof fn stays_settled(earlier: Selection, later: Selection, at: Int) {
  about later.extends(earlier), earlier.is_settled(at)
  claim if later.extends(earlier) and earlier.is_settled(at) { later.is_settled(at) }

  if not later.extends(earlier) or not earlier.is_settled(at) or earlier.picks.has(at) { return }
  promises.stays_shut_out(
    later.photos[at],
    earlier.picks.map(pick => earlier.photos[pick]),
    later.picks.map(pick => later.photos[pick]),
    later.page_count,
    later.chapters,
  )
}

proof fn overflow_settles(selection: Selection, at: Size, larger: [Size]) {
  spec photos = selection.photos

  require at < photos.size, every pick in larger { pick == at or selection.picks.has(pick) }
  require every j in 0..larger.size {
    every i in 0..j { larger[i] < larger[j] }
  }

  require half_pages(larger.map(pick => selection.shapes[pick])) > 2 * selection.page_count

  claim if is_in_order(photos) { selection.is_settled(at) }

  if not is_in_order(photos) { return }
  too_many = larger.map(pick => photos[pick])
  picked = selection.picks.map(pick => photos[pick])
  prove every rival: List<Photo> {
    if is_in_order(rival) and rival.has(photos[at]) and every other in picked { rival.has(other) } {
      not is_valid(rival, selection.page_count, selection.chapters)
    }
  } by {
    promises.more_take_longer(too_many, rival, selection.chapters)
  }
}

proof fn one_fewer_fits(shapes: [Shape], picks: [Size], fewer: [Size], slot: Size) {
  require slot < picks.size, fewer == picks.without(slot), every at in picks { at < shapes.size }
  claim half_pages(fewer.map(at => shapes[at])) <= half_pages(picks.map(at => shapes[at]))

  last = picks.size - 1
  if slot < last {
    one_fewer_fits(shapes, picks[..last], fewer[..last - 1], slot)
  }
}

pub proof fn stand_in_is_safe(selection: Selection, slot: Size, at: Size) {
  require is_in_order(selection.photos), selection.photos.all_distinct(photo => photo.id)
  require selection.can_stand_in(slot, at)
  claim is_safe_swap(
    selection.picked(),
    slot,
    selection.photos[at],
    selection.page_count,
    selection.chapters,
  )

  picked = selection.picked()
  swapped = picked.with_item_at(slot, selection.photos[at])
  prove is_in_order(swapped)
}
