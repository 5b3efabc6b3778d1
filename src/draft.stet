// An album while it's being chosen.
import ./ballot { Votes }
import ./catalog { Name, Photo }
import ./chapter { Chapter }
import ./fairness { Gain, Tally }
import ./promises { is_in_order }
import ./room { Room }
import ./selection { Selection }

// The tally and the room always count just the selection's picks.
pub type Draft {
  pub readonly selection: Selection,
  pub readonly tally: Tally,
  pub readonly room: Room,
}

// The photos are in order of time.
pub fn Draft.new(
  photos: [Photo],
  page_count: Size,
  required_guests: [Name],
  voters: [Votes],
  chapters: [Chapter],
) -> Draft {
  Draft {
    selection: Selection(photos, page_count, chapters),
    tally: Tally(photos, required_guests, voters, chapters),
    room: Room(photos, page_count, chapters),
  }
}

pub fn Draft.all_photos(self) -> List<Size> { List.filled_by(@selection.photos.size, at => at) }

// Returns false if the selection's rules keep this photo out.
pub fn Draft.add(edit self, at: Size) -> Bool {
  if not @selection.add(at) { return false }
  @tally.add(at)
  @room.add(at)
  true
}

pub fn Draft.remove(edit self, pick: Size) {
  @selection.remove(pick)
  @tally.remove(pick)
  @room.remove(pick)
}

// Adds each of these photos in turn, unless the selection's rules keep it out.
pub fn Draft.add_each(edit self, candidates: [Size]) {
  claim @selection.extends(old @selection)
  claim every pick in @selection.picks { candidates.has(pick) or (old @selection).picks.has(pick) }
  claim if is_in_order(@selection.photos) {
    every at in candidates { @selection.is_settled(at) }
  }

  for at in candidates { _ = @add(at) }
}

// The better of two photos has the greater rank, and no two have the same.
data Rank { gain: Gain, scatter: u32, at: Size }
Rank is Ordered

// Giving each tie to the earlier photo would fill the album from the morning. Reversing the bits of
// their positions scatters the winners through the day.
fn Draft.rank(self, at: Size) -> Rank {
  Rank { gain: @tally.gain(at), scatter: ~u32(at).reverse_bits(), at }
}

fn is_better(a: Rank, b: Rank) -> Bool { a > b }

pub fn Draft.best_first(self, candidates: [Size]) -> List<Size> {
  claim every at in result { candidates.has(at) }

  candidates.map(at => @rank(at)).sorted().reversed().map(rank => rank.at)
}

// For each required guest, returns the photos of them that could go in, best first.
pub fn Draft.photos_of_each_guest(self) -> List<List<Size>> {
  var photos_of = List.filled(@tally.required_count, List<Size>())
  for at in @best_first(@all_photos()) {
    if not @room.fits(at) { continue }
    for guest in @tally.required_guests_in(at) { photos_of[guest].push(at) }
  }

  photos_of
}

// Keeps adding the best of these photos that can go in, until none can, and returns those.
pub fn Draft.add_best(edit self, candidates: [Size]) -> ignorable List<Size> {
  @add_while(candidates, _ => true)
}

// Does the same with the photos that would be the first to show a required guest.
pub fn Draft.add_for_guests(edit self) -> ignorable List<Size> {
  @add_while(@all_photos(), gain => gain.required_guests > 0)
}

// A photo's gain only falls as others go in, so its last known rank is an upper bound, and only the
// one on top has to be ranked again. One that's kept out stays out, so it's tried once.
fn Draft.add_while(edit self, candidates: [Size], is_enough: fn(Gain) -> Bool) -> List<Size> {
  ranks = candidates.filter(at => @room.fits(at)).map(at => @rank(at))
  var queue = Heap.of(ranks, is_better), added = List<Size>()
  while queue.pop(is_better) is some(known) {
    if not is_enough(known.gain) or not @room.fits(known.at) { continue }
    current = @rank(known.at)
    if current != known {
      queue.push(current, is_better)
    } else if @add(known.at) {
      added.push(known.at)
    }
  }

  added
}

// What a pick adds to the others.
pub fn Draft.worth_of(edit self, pick: Size) -> Gain {
  @tally.remove(pick)
  gain = @tally.gain(pick)
  @tally.add(pick)
  gain
}

// Sorts picks by what each adds to the others.
pub fn Draft.worst_first(edit self, picks: [Size]) -> List<Size> {
  picks.map(pick => Rank { ..@rank(pick), gain: @worth_of(pick) }).sorted().map(rank => rank.at)
}

const max_alternates = 3

// Returns each pick's best stand-ins, ranked by what they'd add to the album without that pick.
pub fn Draft.alternates(self) -> List<List<Size>> {
  claim result.size == @selection.picks.size
  claim every slot, stand_ins in result {
    every at in stand_ins { @selection.can_stand_in(slot, at) }
  }

  var others = copy self, found = List<List<Size>>()
  for slot, pick in @selection.picks {
    others.tally.remove(pick)
    found.push(others.best_first(@selection.stand_ins(slot)).first_items(max_alternates))
    others.tally.add(pick)
  }

  found
}
