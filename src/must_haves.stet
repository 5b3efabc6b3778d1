// The first step of picking, which puts in the must-haves.
//
// Twins are near duplicates that just the same partners must have. Whichever of them goes in, each
// partner has as many must-haves, so the searches for guests may take any one.
import ./draft { Draft }

// `settled` has the must-haves that go in and have no twin. Each of the `twin_sets` starts with the
// photo that goes in unless another shows more guests.
pub data MustHaves { all: List<Size>, settled: Draft, twin_sets: List<List<Size>> }

// Takes an empty draft, and the positions of all the must-haves.
pub fn MustHaves.new(take blank: Draft, all: [Size]) -> MustHaves {
  var settled = blank
  picks = settled.add_best(all)
  twin_sets = picks.map(pick => with_twins(pick, all, settled)).filter(twins => twins.size > 1)
  for twins in twin_sets { settled.remove(twins[0]) }
  MustHaves { all, settled, twin_sets }
}

fn with_twins(first: Size, all: [Size], draft: Draft) -> List<Size> {
  others = all.filter(at => {
    at != first and draft.room.share_group(at, first) and draft.tally.share_partners(at, first)
  })

  [first] + draft.best_first(others)
}

pub fn MustHaves.first_twins(self) -> List<Size> { @twin_sets.map(twins => twins[0]) }

// A twin that takes less room may let in another must-have. Returns the next, with its twins.
pub fn MustHaves.let_in_by(self, draft: Draft) -> List<Size>? {
  next = try draft.best_first(@all.filter(at => draft.room.fits(at))).first()
  with_twins(next, @all, draft)
}

// Returns a draft of the must-haves among these picks, and of any others that fit beside those.
pub fn MustHaves.as_in(self, picks: [Size]) -> Draft {
  var draft = copy @settled
  draft.add_best(@all.filter(at => picks.has(at)))
  draft.add_best(@all)
  draft
}
