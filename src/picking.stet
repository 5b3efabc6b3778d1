// Chooses the album's photos: the must-haves, then photos of the required guests, then the rest.
import ./coverage
import ./draft { Draft }
import ./filling
import ./swaps

// Returns the positions of photos that can all go into this empty draft.
pub fn propose(blank: Draft, must_haves: [Size]) -> List<Size> {
  var start = copy blank
  start.add_best(must_haves)
  var greedy = copy start
  greedy.add_for_guests()
  searched = coverage.find_better(start, to_beat: greedy.tally.missing_guests().size)
  swapped = swaps.find_better(start, searched else greedy.selection.picks)
  better = (swapped else searched).map(picks => start.rebalanced(picks))
  filling.fill(start, better else greedy.selection.picks)
}
