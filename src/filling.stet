// The last step of picking. It fills the pages that the must-haves and the required guests leave,
// and takes back those of photos that turn out not to be needed.
import ./draft { Draft }
import ./fairness { Gain }

type Filling {
  draft: Draft,
  for_guests: List<Size>,  // the picks that owe their places to required guests
  challengers: Challengers = :favorites,
}

// The photos that may displace a pick which nothing needs. At first only favorites may, since each
// missing guest and short chapter has already had its turn at every page. Releasing a pick makes
// room that they were never offered, so from then on the photos that they need may too.
type Challengers = favorites | favorites_and_needed

// Returns the whole album's picks, given a draft of its must-haves, and photos of the required
// guests that can all go in with them.
pub fn fill(take start: Draft, photos_of_guests: [Size]) -> List<Size> {
  var draft = start
  for_guests = draft.add_best(photos_of_guests)
  var filling = Filling { draft, for_guests }
  filling.refill()
  while filling.make_way() {}
  filling.draft.room.picks
}

// Whatever goes in may show the guests of an earlier pick, whose page is then filled in turn.
fn Filling.refill(edit self) {
  loop {
    @for_guests.append(@draft.add_for_guests())
    if @release() {
      @challengers = :favorites_and_needed
    } else if @draft.add_best(@draft.all_photos()).is_empty() {
      return
    }
  }
}

// Takes out the picks for guests that no guest needs any more, so that they compete like any other
// photo. Returns whether there were any.
fn Filling.release(edit self) -> Bool {
  count = @for_guests.size
  for pick in @draft.worst_first(@for_guests) {
    if @draft.tally.worth_of(pick).required_guests > 0 { continue }
    @draft.remove(pick)
    @for_guests.retain(at => at != pick)
  }

  @for_guests.size < count
}

// A pick may have gone in when nothing better could, or for a chapter that now has enough without
// it. This replaces each that keeps out a better photo, and returns whether there were any. Every
// one gains a guest, a photo for a short chapter or a favorite, so there can't be many.
fn Filling.make_way(edit self) -> Bool {
  photos = @draft.all_photos()
  var gains = photos.map(at => @draft.tally.gain(at)), has_changed = false
  for pick in @draft.worst_first(@draft.room.picks) {
    if not @draft.room.picks.has(pick) { continue }
    worth = @draft.tally.worth_of(pick)
    if worth.must_have > 0 or is_needed(worth) { continue }

    var room = copy @draft.room
    room.remove(pick)
    if photos.any(at => displaces(gains[at], worth, @challengers) and room.fits(at)) {
      @draft.remove(pick)
      @refill()
      gains = photos.map(at => @draft.tally.gain(at))
      has_changed = true
    }
  }

  has_changed
}

fn is_needed(gain: Gain) -> Bool { gain.required_guests > 0 or gain.chapter > 0 }

// Whether a photo with this gain should have the place of an unneeded pick of this worth.
fn displaces(gain: Gain, worth: Gain, challengers: Challengers) -> Bool {
  wins_as_favorite = gain.voters > 0 and worth.voters == 0
  match challengers {
    :favorites => wins_as_favorite
    :favorites_and_needed => wins_as_favorite or is_needed(gain)
  }
}
