// Chooses the album's photos: the must-haves, then photos of the required guests, then the rest.
import ./backtracking
import ./draft { Draft }
import ./filling
import ./must_haves { MustHaves }
import ./rebalancing
import ./swaps

// The must-haves and photos of the required guests, and how many guests they leave out.
type Plan { picks: List<Size>, missed: Int, is_from_search: Bool = false }

// Returns the positions of photos that can all go into this empty draft. `wanted` has the
// positions of the must-haves.
pub fn propose(blank: Draft, wanted: [Size]) -> List<Size> {
  must_haves = MustHaves(blank, wanted)
  plan = plan_for_guests(must_haves)
  start = must_haves.as_in(plan.picks)

  // Only a search's photos need rebalancing. Any others were each the best in their turn, by all
  // that they add to the album.
  picks = if plan.is_from_search { rebalancing.rebalance(start, plan.picks) } else { plan.picks }
  filling.fill(start, picks)
}

// Takes the best photo of the missing guests, one at a time, and then has each search try to beat
// the best plan so far.
fn plan_for_guests(must_haves: MustHaves) -> Plan {
  var plan = Plan(must_haves, must_haves.first_twins())
  plan.consider(must_haves, backtracking.search_from_scratch(must_haves, to_beat: plan.missed))
  plan.consider(must_haves, swaps.repair(must_haves.as_in(plan.picks), plan.picks))

  // Swaps take another twin only for guests who couldn't be shown otherwise.
  if not must_haves.twin_sets.is_empty() {
    plan.consider(must_haves, swaps.repair(must_haves.settled, plan.picks, must_haves.twin_sets))
  }

  plan
}

fn Plan.new(must_haves: MustHaves, picks: [Size]) -> Plan {
  var draft = must_haves.as_in(picks)
  draft.add_best(picks)
  draft.add_for_guests()
  Plan { picks: draft.room.picks, missed: draft.tally.missing_guests().size }
}

// What a search found may be no better, once its twins have let in other must-haves.
fn Plan.consider(edit self, must_haves: MustHaves, found: List<Size>?) {
  rival = Plan(must_haves, found else return)
  if rival.missed < @missed { self = Plan { ..rival, is_from_search: true } }
}
