// Chooses the album's photos: the must-haves, then photos of the required guests, then the rest.
import ./backtracking
import ./draft { Draft }
import ./filling
import ./must_haves { MustHaves }
import ./swaps

// The must-haves and photos of the required guests, and how many guests they leave out.
type Plan { picks: List<Size>, missed: Int }

// Returns the positions of photos that can all go into this empty draft.
pub fn propose(blank: Draft, wanted: [Size]) -> List<Size> {
  must_haves = MustHaves(blank, wanted)
  greedy = Plan(must_haves, must_haves.first_twins())
  var plan = copy greedy
  plan.consider(must_haves, backtracking.search_from_scratch(must_haves, to_beat: plan.missed))
  plan.consider(must_haves, swaps.repair(must_haves.as_in(plan.picks), plan.picks))

  // Swaps take another twin only for guests who couldn't be shown otherwise.
  if not must_haves.twin_sets.is_empty() {
    plan.consider(must_haves, swaps.repair(must_haves.settled, plan.picks, must_haves.twin_sets))
  }

  start = must_haves.as_in(plan.picks)
  filling.fill(start, if plan == greedy { plan.picks } else { start.rebalanced(plan.picks) })
}

fn Plan.new(must_haves: MustHaves, picks: [Size]) -> Plan {
  var draft = must_haves.as_in(picks)
  draft.add_best(picks)
  draft.add_for_guests()
  Plan { picks: draft.selection.picks, missed: draft.tally.missing_guests().size }
}

// What a search found may be no better, once its twins have let in other must-haves.
fn Plan.consider(edit self, must_haves: MustHaves, found: List<Size>?) {
  rival = Plan(must_haves, found else return)
  if rival.missed < @missed { self = rival }
}
