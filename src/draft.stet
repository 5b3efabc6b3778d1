// An album while it's being picked. It can be changed quickly, and isn't proved to keep the rules,
// so `album.make` passes the finished picks through a Selection, which is.
import ./ballot { Votes }
import ./catalog { Name, Photo }
import ./chapter { Chapter }
import ./fairness { Gain, Tally }
import ./room { Room }

// The room says what fits, and the tally says what it's worth. They always have the same picks.
pub type Draft { pub readonly room: Room, pub readonly tally: Tally }

// The photos are in order of time.
pub fn Draft.new(
  photos: [Photo],
  page_count: Size,
  required_guests: [Name],
  voters: [Votes],
  chapters: [Chapter],
) -> Draft {
  Draft {
    tally: Tally(photos, required_guests, voters, chapters),
    room: Room(photos, page_count, chapters),
  }
}

pub fn Draft.all_photos(self) -> List<Size> { List.filled_by(@room.photo_count(), at => at) }

pub fn Draft.add(edit self, at: Size) {
  if not @room.fits(at) { panic("only a photo that fits is added") }
  @room.add(at)
  @tally.add(at)
}

pub fn Draft.remove(edit self, pick: Size) {
  @room.remove(pick)
  @tally.remove(pick)
}

// The better of two photos has the greater rank, and no two have the same.
data Rank { gain: Gain, scatter: u32, at: Size }
Rank is Ordered

// Giving each tie to the earlier photo would fill the album from the morning. Reversing the bits of
// their positions scatters the winners through the day.
fn Rank.new(at: Size, gain: Gain) -> Rank { Rank { gain, scatter: ~u32(at).reverse_bits(), at } }

fn Draft.rank(self, at: Size) -> Rank { Rank(at, @tally.gain(at)) }

fn is_better(a: Rank, b: Rank) -> Bool { a > b }

pub fn Draft.best_first(self, candidates: [Size]) -> List<Size> {
  claim every at in result { candidates.has(at) }

  candidates.map(at => @rank(at)).sorted().reversed().map(rank => rank.at)
}

// For each required guest, returns the photos of them that could go in, best first.
pub fn Draft.photos_of_each_guest(self) -> List<List<Size>> {
  var photos_of = List.filled(@tally.required_count, List<Size>())
  for at in @best_first(@all_photos()) {
    if not @room.fits(at) { continue }
    for guest in @tally.required_guests_in(at) { photos_of[guest].push(at) }
  }

  photos_of
}

// Keeps adding the best of these photos that can go in, until none can, and returns those.
pub fn Draft.add_best(edit self, candidates: [Size]) -> ignorable List<Size> {
  @add_while(candidates, _ => true)
}

// Does the same with the photos that would be the first to show a required guest.
pub fn Draft.add_for_guests(edit self) -> ignorable List<Size> {
  @add_while(@all_photos(), gain => gain.required_guests > 0)
}

// A photo's gain only falls as others go in, so its last known rank is an upper bound, and only the
// one on top has to be ranked again. One that's kept out stays out, so it's tried once.
fn Draft.add_while(edit self, candidates: [Size], is_enough: fn(Gain) -> Bool) -> List<Size> {
  ranks = candidates.filter(at => @room.fits(at)).map(at => @rank(at))
  var queue = Heap.of(ranks, is_better), added = List<Size>()
  while queue.pop(is_better) is some(known) {
    if not is_enough(known.gain) or not @room.fits(known.at) { continue }
    current = @rank(known.at)
    if current != known {
      queue.push(current, is_better)
    } else {
      @add(known.at)
      added.push(known.at)
    }
  }

  added
}

// Sorts picks by what each adds to the others.
pub fn Draft.worst_first(self, picks: [Size]) -> List<Size> {
  picks.map(pick => Rank(pick, @tally.worth_of(pick))).sorted().map(rank => rank.at)
}
