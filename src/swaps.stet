// The second search for required guests, which repairs an album by chains of swaps.
//
// A photo of the guest goes in, and pushes out its near duplicate or the photos that are needed
// least for the room that they take. If that loses other guests, photos of them go in the same way.
// A guest weighs more for each swap that they stay out, so a chain doesn't keep losing the same
// ones. Unlike backtracking, this spends nothing on the guests who aren't involved, so it also
// works at a large wedding.
import random
import ./catalog { max_names }
import ./draft { Draft }
import ./room { Room }

// Work is counted and not timed, so a wedding always gets the same album. Looking at one guest of a
// photo counts as 1, on top of these for each photo that's weighed and each swap.
const work_per_look = 10
const work_per_swap = 200

// Each chapter has its own allowance of work, so a crowded one can't use up another's. The sizes
// have to be large enough to find ten table photos among 500 candids, as picking.tests asks, and
// small enough for `repair` to run four times in closing's 20 seconds of CPU time. With 50 chapters
// and 10,000 photos they come to 100 million, which takes about a second.
const allowance_to_share = 10_000_000  // split equally, so even a small wedding gets a long search
const allowance_per_chapter = 1_000_000  // so that each of many chapters still gets some
const allowance_per_photo = 4_000  // for each that meets a need, since swaps have more to weigh

// This is for each twin that's put back, so 400 of them cost no more than 10,000 photos do.
const allowance_to_restore = 100_000

// Chains get twice as long whenever a round of them gains nothing, up to this for each need.
const max_swaps_per_need = 16
const max_swaps_to_restore = 64

// A need's weight starts at this in each chain, and grows by one.
const first_weight = 32

// A photo that has just moved is left where it is for this many swaps, if there's another. That
// doesn't stop every circle, so now and then a swap is made at random.
const rest = 3
const swaps_per_gamble = 16

// Prices are whole numbers, so weights are multiplied by this, which every photo's size divides.
const unit = 12

const max_photos_per_spread = 4

// A need is a required guest, or one of a set of twins, which outweighs all the guests.
const must_have_score = max_names + 1

// Some photos, how many of them meet each need, and the total for the needs that are met.
// Chains copy this often, and never ask what a photo is worth, so it has no tally as a Draft does.
type Lineup { room: Room, times_met: List<Int>, score: Int = 0 }

// `chapter` is the only one whose photos may go in or make room, if it's confined to one.
type Chain { lineup: Lineup, chapter: Size?, weights: List<Int> }

// One chapter's part in every round: the needs that its photos meet, and the work that it has left.
type Turn { chapter: Size, needs: Set<Size> = Set(), allowance: Int }

type Swapper {
  guest_count: Size,            // The guests are the first needs, and the sets of twins follow.
  photos_of: List<List<Size>>,  // for each need, best first
  needs_of: List<List<Size>>,   // for each photo, in order
  is_fixed: List<Bool>,         // whether each photo is a pick that has to stay
  moved_at: List<Int>,          // the number of the swap that last moved each photo
  swap_count: Int = rest,
  work_left: Int = 0,  // for the turn that's under way, or the twin that's being put back
  rng: random.Rng = random.new(0),  // The seed is fixed, so a wedding always gets the same album.
}

// Takes photos that include the draft's, and one from each of the `twin_sets`. Returns others that
// do too, can all go in and show more required guests, or none if it finds none.
pub fn repair(draft: Draft, picks: [Size], twin_sets: [List<Size>] = []) -> List<Size>? {
  var swapper = Swapper(draft, twin_sets)
  var lineup = Lineup { room: draft.room, times_met: List.filled(swapper.photos_of.size, 0) }
  for at in picks.filter(at => not swapper.is_fixed[at]) {
    lineup.room.add(at)
    swapper.count(edit lineup, at, 1)
  }

  to_beat = lineup.score
  swapper.run_rounds(edit lineup, swapper.plan_turns(lineup.room))
  if lineup.score == to_beat { return none }

  swapper.restore(edit lineup, twin_sets.map(twins => twins[0]))
  lineup.room.picks
}

fn Swapper.new(draft: Draft, twin_sets: [List<Size>]) -> Swapper {
  var photos_of = draft.photos_of_each_guest()
  for guest, edit photos in photos_of {
    if draft.tally.shows(guest) { photos.clear() }
  }

  photos_of.extend(twin_sets.map(twins => twins.filter(at => draft.room.fits(at))))
  photo_count = draft.room.photo_count()
  var needs_of = List.filled(photo_count, List<Size>()), is_fixed = List.filled(photo_count, false)
  for need, photos in photos_of {
    for at in photos { needs_of[at].push(need) }
  }

  for pick in draft.room.picks { is_fixed[pick] = true }
  Swapper {
    guest_count: draft.tally.required_count,
    photos_of,
    needs_of,
    is_fixed,
    moved_at: List.filled(photo_count, 0),
  }
}

fn Swapper.plan_turns(self, room: Room) -> List<Turn> {
  allowance = allowance_per_chapter + allowance_to_share / room.chapter_count()
  var turns = List.filled_by(room.chapter_count(), chapter => Turn { chapter, allowance })
  for at, needs in @needs_of {
    if needs.is_empty() { continue }
    edit turn = turns[room.chapter_of(at)]
    turn.needs.extend(needs)
    turn.allowance += allowance_per_photo
  }

  turns
}

fn Swapper.run_rounds(edit self, edit lineup: Lineup, take turns: List<Turn>) {
  var limit = 1
  while limit <= max_swaps_per_need * @photos_of.size {
    score = lineup.score
    for edit turn in turns { @take_turn(edit lineup, edit turn, limit) }
    if lineup.score == score { limit *= 2 }
  }
}

// Starts chains of up to `limit` swaps, for the missing guests who are in one chapter's photos.
fn Swapper.take_turn(edit self, edit lineup: Lineup, edit turn: Turn, limit: Int) {
  @work_left = turn.allowance
  for need in turn.needs {
    // A chain that may leave the chapter can lose its way in a crowded one.
    if lineup.room.chapter_count() > 1 { @bring_in(edit lineup, need, limit, turn.chapter) }
    @bring_in(edit lineup, need, limit, none)
  }

  turn.allowance = @work_left
}

fn Swapper.bring_in(edit self, edit lineup: Lineup, need: Size, limit: Int, chapter: Size?) {
  if lineup.times_met[need] > 0 or @work_left <= 0 { return }
  var wanted = lineup.times_met.map(times => times > 0)
  wanted[need] = true
  reached = @follow(Chain(lineup, chapter), wanted, lineup.score + 1, limit) else return

  // An even trade gives the next chain a new start. But a confined chain's would keep the guests
  // who are missing from ever looking in other chapters.
  if reached.score > lineup.score or chapter is none { lineup = reached }
}

// Puts back each of these must-haves that a short chain can, without showing fewer guests.
fn Swapper.restore(edit self, edit lineup: Lineup, first_twins: [Size]) {
  for at in first_twins { @is_fixed[at] = lineup.room.picks.has(at) }
  for at in first_twins.filter(at => not @is_fixed[at]) {
    @work_left = allowance_to_restore
    var chain = Chain(lineup, none)
    if not lineup.room.picks.has(at) and not @swap_in(edit chain, at) { continue }
    @is_fixed[at] = true
    wanted = lineup.times_met.map(times => times > 0)
    match @follow(chain, wanted, lineup.score, max_swaps_to_restore) {
      some(reached) if reached.score >= lineup.score => lineup = reached
      else => @is_fixed[at] = lineup.room.picks.has(at)
    }
  }
}

fn Chain.new(take lineup: Lineup, chapter: Size?) -> Chain {
  Chain { weights: List.filled(lineup.times_met.size, first_weight), lineup, chapter }
}

// Makes up to `limit` swaps for the `wanted` needs, until the score reaches the goal. Failing that,
// returns the last lineup that was one guest short of it, if any was.
fn Swapper.follow(edit self, take start: Chain, wanted: [Bool], goal: Int, limit: Int) -> Lineup? {
  var chain = start, nearest: Lineup? = none
  @swap_count += rest
  for number in 1..=limit {
    if chain.lineup.score >= goal or @work_left <= 0 { break }
    @work_left -= work_per_swap + wanted.size / 4
    var unmet = List<Size>()
    for need, times in chain.lineup.times_met {
      if times == 0 and wanted[need] { unmet.push(need) }
    }

    for need in unmet { chain.weights[need] += 1 }
    need = @rng.choice(unmet) else panic("meeting every wanted need reaches the goal")
    photos = @photos_of[need].filter(at => @may_add(chain, at))
    @work_left -= @photos_of[need].size
    chosen = if number % swaps_per_gamble == 0 { @rng.choice(photos) } else { @best(chain, photos) }
    if not @swap_in(edit chain, chosen else continue) { return nearest }
    if chain.lineup.score == goal - 1 { nearest = copy chain.lineup }
  }

  if chain.lineup.score >= goal { chain.lineup } else { nearest }
}

fn Swapper.may_add(self, chain: Chain, at: Size) -> Bool {
  room = chain.lineup.room
  (chain.chapter is none or chain.chapter == room.chapter_of(at))
    and not (room.duplicate_of(at) is some(duplicate) and @is_fixed[duplicate])
}

// Returns the photo that gains most, after an estimate of what it would push out.
fn Swapper.best(edit self, chain: Chain, photos: [Size]) -> Size? {
  room = chain.lineup.room
  var prices = Map<Size?, Int>()
  ranks = photos.map(at => {
    var value = @weight(chain, at, met: 0), size = size_of(room, at)
    scope = chain.scope_for(at)
    if room.duplicate_of(at) is some(duplicate) {
      value -= @weight(chain, duplicate, met: 1, unless_met_by: at)
      if scope is none or scope == room.chapter_of(duplicate) { size -= size_of(room, duplicate) }
    }

    // Even spare room isn't free, so the smaller of two equal photos wins.
    price = if room.has_pages_for(at) {
      1
    } else {
      prices.get_or_insert_by(scope, () => @cheapest(chain, scope)?.price else 0)
    }

    (@has_rested(at), value - size * price, -@moved_at[at])
  })

  photos[try ranks.find_max_by(rank => rank)]
}

// The chapter that has to make room for a photo, or none if any may.
fn Chain.scope_for(self, at: Size) -> Size? {
  if @lineup.room.overfills_chapter(at) { @lineup.room.chapter_of(at) } else { @chapter }
}

// A photo's size counts the pages that it takes where it stands, which are none for a portrait that
// fills half a page, and also the half pages that it would take at best.
fn size_of(room: Room, at: Size) -> Int {
  2 * room.pages_for(at) + if room.is_portrait(at) { 1 } else { 2 }
}

fn Swapper.has_rested(self, at: Size) -> Bool { @swap_count - @moved_at[at] >= rest }

fn Swapper.meets(self, at: Size, need: Size) -> Bool {
  @needs_of[at].get(@needs_of[at].partition_point(it => it < need)) == need
}

// The weight of a photo's needs that just `met` picks meet.
fn Swapper.weight(edit self, chain: Chain, at: Size, met: Int, unless_met_by: Size? = none) -> Int {
  @work_left -= work_per_look + @needs_of[at].size
  unit * @needs_of[at].sum(need => {
    if chain.lineup.times_met[need] != met { return 0 }
    if unless_met_by is some(other) and @meets(other, need) { 0 } else { chain.weights[need] }
  })
}

// A pick that could be pushed out. Its price is the weight that would be lost, divided by its size.
data Offer { is_resting: Bool, price: Int, moved_at: Int, pick: Size }
Offer is Ordered

fn Swapper.cheapest(edit self, chain: Chain, scope: Size?) -> Offer? {
  room = chain.lineup.room
  movable = room.picks.filter(pick => {
    not @is_fixed[pick] and (scope is none or scope == room.chapter_of(pick))
  })

  offers = movable.map(pick => {
    price = @weight(chain, pick, met: 1) / size_of(room, pick)
    is_resting = price > 0 and not @has_rested(pick)
    Offer { is_resting, price, moved_at: @moved_at[pick], pick }
  })

  offers.min()
}

// Another chapter can only give up whole spreads. So a pick of the photo's own may go first even if
// its price is a few times higher, and the `donor` that has started giving goes on.
fn Swapper.next_out(edit self, chain: Chain, at: Size, donor: Size?) -> Offer? {
  if chain.scope_for(at) is some(only) { return @cheapest(chain, only) }
  if donor is not none and @cheapest(chain, donor) is some(offer) { return offer }

  (anywhere, own) = (try @cheapest(chain, none), chain.lineup.room.chapter_of(at))
  if chain.lineup.room.chapter_of(anywhere.pick) == own { return anywhere }
  near = @cheapest(chain, own) else return anywhere
  if near.is_resting { return anywhere }

  // Freeing a spread costs the other chapter anything from one pick to a spread's worth. That
  // number is guessed afresh each time, so that different chains try both chapters.
  picks_lost = 1 + @rng.below(max_photos_per_spread)
  if near.price > anywhere.price * picks_lost { anywhere } else { near }
}

// Returns false, with the chain left unusable, if no room can be made.
fn Swapper.swap_in(edit self, edit chain: Chain, at: Size) -> Bool {
  @swap_count += 1
  if chain.lineup.room.duplicate_of(at) is some(duplicate) { @remove(edit chain.lineup, duplicate) }

  // Its guests are counted first, so that the photos which it makes needless are the first to go.
  @count(edit chain.lineup, at, 1)
  var donor: Size? = none
  while not chain.lineup.room.fits(at) {
    offer = @next_out(chain, at, donor) else return false
    if offer.price > 0 { donor = chain.lineup.room.chapter_of(offer.pick) }
    @remove(edit chain.lineup, offer.pick)
  }

  chain.lineup.room.add(at)
  @moved_at[at] = @swap_count
  true
}

fn Swapper.remove(edit self, edit lineup: Lineup, pick: Size) {
  lineup.room.remove(pick)
  @count(edit lineup, pick, -1)
  @moved_at[pick] = @swap_count
}

fn Swapper.count(self, edit lineup: Lineup, at: Size, change: Int) {
  for need in @needs_of[at] {
    was_met = lineup.times_met[need] > 0
    lineup.times_met[need] += change
    if was_met != (lineup.times_met[need] > 0) {
      lineup.score += change * if need < @guest_count { 1 } else { must_have_score }
    }
  }
}
