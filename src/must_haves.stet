// The choice among near duplicates that just the same partners must have. Whichever of them goes
// in, each partner has as many must-haves.
import ./draft { Draft }

// `settled` has the must-haves that go in with no such choice. Each of the `choices` starts with
// the photo that goes in unless another shows more guests.
pub data MustHaves { all: List<Size>, settled: Draft, choices: List<List<Size>> }

// Takes an empty draft, and the positions of all the must-haves.
pub fn MustHaves.new(take blank: Draft, all: [Size]) -> MustHaves {
  var settled = blank
  picks = settled.add_best(all)
  choices = picks.map(pick => equals_of(pick, all, settled)).filter(equals => equals.size > 1)
  for equals in choices { settled.remove(equals[0]) }
  MustHaves { all, settled, choices }
}

fn equals_of(first: Size, all: [Size], draft: Draft) -> List<Size> {
  others = all.filter(at => {
    at != first and draft.room.share_group(at, first) and draft.tally.share_partners(at, first)
  })

  [first] + draft.best_first(others)
}

pub fn MustHaves.first_choices(self) -> List<Size> { @choices.map(equals => equals[0]) }

// A choice that takes less room may let in another must-have. Returns the next, with its equals.
pub fn MustHaves.let_in_by(self, draft: Draft) -> List<Size>? {
  next = try draft.best_first(@all.filter(at => draft.room.fits(at))).first()
  equals_of(next, @all, draft)
}

// Returns a draft of the must-haves among these picks, and of any others that fit beside those.
pub fn MustHaves.as_in(self, picks: [Size]) -> Draft {
  var draft = copy @settled
  draft.add_best(@all.filter(at => picks.has(at)))
  draft.add_best(@all)
  draft
}
