// Lemmas for the claims on an album's reply.
part of spreads

proof fn one_more_slot(before: [Page], after: [Page], sent: SlotResponse) {
  spec last = before.size - 1

  require last >= 0, after.size == before.size, after[..last] == before[..last]
  require after[last].number == before[last].number,
    after[last].slots == before[last].slots + [sent]

  claim slots_in(after) == slots_in(before) + [(before[last].number, sent)]
}

proof fn one_more_page(before: [Spread], after: [Spread], page: Page) {
  spec last = before.size - 1

  require last >= 0, after.size == before.size, after[..last] == before[..last]
  require after[last].left == before[last].left,
    before[last].right is none,
    after[last].right == page

  claim pages_in(after) == pages_in(before) + [page]
}

proof fn spread_has_one_title(slots: [Slot], i: Int, j: Int) {
  require is_paged(slots), 0 <= i <= j < slots.size
  claim 1 <= slots[i].page <= slots[j].page
  claim if spread_of(slots[i].page) == spread_of(slots[j].page) {
    slots[i].chapter == slots[j].chapter
  }

  decreases j

  if j > 0 { spread_has_one_title(slots, min(i, j - 1), j - 1) }
}

proof fn titled_by_left_pages(spreads: [Spread], slots: List<Slot>) {
  require every spread in spreads {
    spread.chapter == title_on(spread.left.number, slots)
      and any slot in slots { slot.page == spread.left.number }
  }

  claim if is_paged(slots) and are_numbered(spreads) { are_titled(spreads, slots) }

  if not is_paged(slots) { return }
  prove every i in 0..slots.size {
    every j in 0..slots.size {
      if spread_of(slots[i].page) == spread_of(slots[j].page) {
        slots[i].chapter == slots[j].chapter
      }
    }
  } by {
    spread_has_one_title(slots, min(i, j), max(i, j))
  }
}
