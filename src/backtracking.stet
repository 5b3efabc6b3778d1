// The first search for required guests, which starts from the must-haves and tries every album.
//
// Picking one photo at a time can strand a guest, by using up the group or the page that their only
// photo needed. Backtracking avoids that, but only gets through a small wedding.
import ./draft { Draft }
import ./must_haves { MustHaves }

// The problem is NP-hard, so the search settles for the best that it finds in this many steps.
const max_steps = 50_000

// A required guest who isn't in the album yet, and the photos that could show them, best first.
type Need { guest: Size, photos: List<Size> }

type Backtracker {
  must_haves: read MustHaves,
  needs: List<Need>,
  fewest_missed: Int,  // the number of unmet needs that a solution has to get below
  best: List<Size>? = none,
  steps_left: Int = max_steps,
}

// Returns photos that include the must-haves, can all go in, and leave out fewer than `to_beat` of
// the required guests, or none if it finds no such thing.
pub fn search_from_scratch(must_haves: MustHaves, to_beat: Int) -> List<Size>? {
  var draft = copy must_haves.settled
  missing = draft.tally.missing_guests()
  photos_of = draft.photos_of_each_guest()
  var needs = missing.map(guest => Need { guest, photos: photos_of[guest] })
  needs.retain(need => not need.photos.is_empty())
  needs.sort_by(need => need.photos.size)  // Those with fewest photos are easiest to strand.

  hopeless = missing.size - needs.size
  var search = Backtracker { must_haves, needs, fewest_missed: to_beat - hopeless }
  search.try_twins(edit draft, from: 0)
  search.best
}

// Tries every way to take one twin from each set, from `from` on. The first twins are tried first,
// so another is taken only if it shows more guests.
// allow(may-not-terminate): it goes one level deeper for each pick, and there are at most 400.
fn Backtracker.try_twins(edit self, edit draft: Draft, from: Size) {
  if from >= @must_haves.twin_sets.size { @steps_left -= @must_haves.all.size }
  twins = (@must_haves.twin_sets.get(from) else @must_haves.let_in_by(draft))
    else return @try_guests(edit draft, from: 0, missed: 0)

  for at in twins {
    if @steps_left <= 0 or @fewest_missed == 0 { return }
    @steps_left -= 1
    if not draft.room.fits(at) { continue }
    draft.add(at)
    @try_twins(edit draft, from + 1)
    draft.remove(at)
  }
}

// Tries every way to meet the needs from `from` on, having given up on `missed` of the earlier
// ones.
// allow(deep-input): it goes one level deeper for each required guest, and there are at most 1,000.
fn Backtracker.try_guests(edit self, edit draft: Draft, from: Size, missed: Int) {
  decreases @needs.size - from

  if missed >= @fewest_missed { return }
  next = from + (@needs[from..].find_where(need => not draft.tally.shows(need.guest)) else {
    @fewest_missed = missed
    @best = copy draft.room.picks
    return
  })

  for i in 0..@needs[next].photos.size {
    if @steps_left <= 0 or missed >= @fewest_missed { return }
    @steps_left -= 1
    at = @needs[next].photos[i]
    if not draft.room.fits(at) { continue }
    draft.add(at)
    @try_guests(edit draft, next + 1, missed)
    draft.remove(at)
  }

  @try_guests(edit draft, next + 1, missed + 1)
}
