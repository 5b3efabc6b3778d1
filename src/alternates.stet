// The photos that are offered in place of each pick.
import ./draft { Draft }
import ./selection { Selection }

const max_alternates = 3

// Returns each pick's best stand-ins, ranked by what they'd add to the album without that pick.
// `blank` is an empty draft of the same wedding.
pub fn alternates_for(chosen: Selection, take blank: Draft) -> List<List<Size>> {
  claim result.size == chosen.picks.size
  claim every slot, stand_ins in result {
    every at in stand_ins { chosen.can_stand_in(slot, at) }
  }

  var draft = blank, found = List<List<Size>>()
  for pick in chosen.picks { draft.add(pick) }
  for slot, pick in chosen.picks {
    draft.remove(pick)
    found.push(draft.best_first(chosen.stand_ins(slot)).first_items(max_alternates))
    draft.add(pick)
  }

  found
}
