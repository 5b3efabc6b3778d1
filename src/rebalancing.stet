// The step after the searches, which judge a photo only by the required guests in it. This gives
// the chapters and the voters their say again.
import ./draft { Draft }

// Takes a draft of the must-haves, and photos that a search found, which can all go in with them.
// Returns photos that show the same guests, each in turn traded for the one that adds most.
pub fn rebalance(start: Draft, found: [Size]) -> List<Size> {
  photos_of = start.photos_of_each_guest()
  var draft = copy start
  draft.add_best(found)
  for pick in found {
    if start.room.picks.has(pick) { continue }
    draft.remove(pick)

    // If no guest needs it, its page is left for filling.
    lost = draft.tally.required_guests_in(pick).filter(guest => not draft.tally.shows(guest))
    photos = photos_of[lost.first() else continue]
    showing = photos.filter(at => lost.all(guest => draft.tally.required_guests_in(at).has(guest)))
    best = draft.best_first(showing).first_where(at => draft.room.fits(at))
    draft.add(best else panic("the pick itself fits again"))
  }

  draft.room.picks
}
