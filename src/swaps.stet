// Brings missing required guests into an album by chains of swaps.
//
// A photo of the guest goes in, and pushes out its near duplicate or the photo that's needed least.
// If that loses another guest, a photo of them goes in the same way. Unlike coverage.stet, this
// spends nothing on the guests who aren't involved, so it also works at a large wedding.
import ./catalog { max_names }
import ./draft { Draft }
import ./selection { Selection }
import ./fairness { Tally }

// The search settles for what it has after it has looked at this many picks and guests.
const max_work = 30_000_000

// Short chains are tried first. Each swap is for a different guest, so the last limit allows any.
const chain_limits = [1, 2, 3, 4, 8, max_names]

// Some photos, and how many of them show each required guest.
type Cover { selection: Selection, times_shown: List<Int> }

fn missing_count(times_shown: [Int]) -> Int { times_shown.count(times => times == 0) }

type Search {
  tally: Tally,
  fixed: List<Size>,  // the draft's own picks
  photos_of: List<List<Size>>,
  is_confined: List<Bool>,  // whether each guest's photos are all in one chapter
  work_left: Int = max_work,
}

// Returns photos that can all be added to the draft, and then show more of the required guests than
// `picks` would, or none if it finds no such thing.
pub fn find_better(draft: Draft, picks: [Size]) -> List<Size>? {
  photos_of = draft.photos_of_each_guest()
  var search = Search {
    tally: draft.tally,
    fixed: draft.selection.picks,
    is_confined: photos_of.map(own => own.all(at => draft.selection.share_chapter(at, own[0]))),
    photos_of,
  }

  var cover = Cover {
    selection: Selection(
      draft.selection.photos, draft.selection.page_count, draft.selection.chapters,
    ),
    times_shown: List.filled(draft.tally.required_count, 0),
  }

  for at in draft.selection.picks + picks { search.add(edit cover, at) }
  search.drop_unneeded(edit cover, draft.selection.picks)

  to_beat = missing_count(cover.times_shown)
  for limit in chain_limits {
    while search.improve(edit cover, limit) {}
  }

  if missing_count(cover.times_shown) < to_beat { cover.selection.picks } else { none }
}

// Tries to bring in each missing guest, and returns whether any came in.
fn Search.improve(edit self, edit cover: Cover, limit: Size) -> Bool {
  missed = missing_count(cover.times_shown)
  for guest in 0..cover.times_shown.size {
    if cover.times_shown[guest] > 0 { continue }
    start = copy cover.times_shown
    cover = @bring_in(guest, start, copy cover, @fixed, limit) else continue
  }

  missing_count(cover.times_shown) < missed
}

// Goes on with a chain until the cover shows more guests than it did when its counts were `start`.
// The `kept` photos are the draft's and the chain's own, and can't be pushed out.
// allow(deep-input): it goes one level deeper for each required guest, and there are at most 1,000.
fn Search.bring_in(
  edit self,
  guest: Size,
  start: [Int],
  take cover: Cover,
  kept: [Size],
  swaps_left: Size,
) -> Cover? {
  decreases swaps_left

  if swaps_left == 0 { return none }
  for i in 0..@photos_of[guest].size {
    if @work_left <= 0 { return none }
    at = @photos_of[guest][i]
    var swapped = @swap_in(cover, at, kept) else continue

    // Most of those who were lost have another photo that just goes in.
    for lost in lost_guests(start, swapped.times_shown) { @show_if_room(edit swapped, lost) }
    if missing_count(swapped.times_shown) < missing_count(start) { return swapped }

    next = lost_guests(start, swapped.times_shown).min_by(lost => @photos_of[lost].size)
      else panic("a chain gains its first guest, so one that's no better has lost another")
    return @bring_in(next, start, swapped, kept + [at], swaps_left - 1) else continue
  }

  none
}

fn lost_guests(before: [Int], after: [Int]) -> List<Size> {
  List
    .filled_by(before.size, guest => Size(guest))
    .filter(guest => before[guest] > 0 and after[guest] == 0)
}

// Returns none if the `kept` photos leave no room for this one.
fn Search.swap_in(edit self, take cover: Cover, at: Size, kept: [Size]) -> Cover? {
  @work_left -= cover.times_shown.size + cover.selection.picks.size
  var swapped = cover
  if cover.selection.duplicate_of(at) is some(duplicate) {
    if kept.has(duplicate) { return none }
    @remove(edit swapped, duplicate)
  }

  // Its guests are counted first, so that the photos which it makes needless are the first to go.
  @count(edit swapped, at, 1)
  while not swapped.selection.add(at) {
    movable = swapped.selection.rivals_of(at).filter(pick => not kept.has(pick))
    costs = movable.map(pick => @cost(swapped, pick, at))
    @remove(edit swapped, movable[try costs.find_min_by(cost => cost)])
  }

  @drop_unneeded(edit swapped, kept + [at])
  swapped
}

fn Search.show_if_room(edit self, edit cover: Cover, guest: Size) {
  for i in 0..@photos_of[guest].size {
    if cover.times_shown[guest] > 0 or @work_left <= 0 { return }
    @add(edit cover, @photos_of[guest][i])
  }
}

fn Search.drop_unneeded(edit self, edit cover: Cover, kept: [Size]) {
  for pick in copy cover.selection.picks {
    if not kept.has(pick) and @loss(cover, pick) == 0 { @remove(edit cover, pick) }
  }
}

// How many required guests only this pick shows.
fn Search.loss(edit self, cover: Cover, pick: Size) -> Int {
  guests = @tally.required_guests_in(pick)
  @work_left -= guests.size
  guests.count(guest => cover.times_shown[guest] == 1)
}

// What it costs to push out a pick for the photo `at`. Guests who can't move to another chapter
// count first. A tie goes to that photo's own chapter, since a page that's freed in another may
// just be left blank. Without chapters, only the loss matters.
fn Search.cost(edit self, cover: Cover, pick: Size, at: Size) -> (Int, Int, Bool) {
  guests = @tally.required_guests_in(pick)
  confined = guests.count(guest => cover.times_shown[guest] == 1 and @is_confined[guest])
  (confined, @loss(cover, pick), not cover.selection.share_chapter(pick, at))
}

fn Search.add(edit self, edit cover: Cover, at: Size) {
  @work_left -= cover.selection.picks.size
  if cover.selection.add(at) { @count(edit cover, at, 1) }
}

fn Search.remove(self, edit cover: Cover, pick: Size) {
  cover.selection.remove(pick)
  @count(edit cover, pick, -1)
}

fn Search.count(self, edit cover: Cover, at: Size, change: Int) {
  for guest in @tally.required_guests_in(at) { cover.times_shown[guest] += change }
}
