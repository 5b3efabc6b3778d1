// Tells quickly whether a photo could go into an album, and how much room it would take. The
// picker asks that far too often to try each photo on a Selection, which still has the last word.
import ./catalog { Photo }
import ./chapter { Chapter, number_for }

// A group is numbered by its first photo, and a photo that has none is a group by itself.
type Spot { chapter: Size, is_portrait: Bool, group: Size }

// One chapter's pages, and how many it could have by its own limit and beside the other chapters.
type Part { limit: Int, pages: Int = 0, available: Int = 0 }

// Its methods name a photo by its position in the list that it was made from, which is in order.
pub type Room {
  spots: Frozen<List<Spot>>,
  page_count: Size,
  parts: List<Part>,
  pub readonly picks: List<Size> = [],
  holders: Map<Size, Size> = Map(),  // each group's pick
  // Whether each pick is the last, or the first, of an odd number of portraits in its chapter.
  ends_odd: List<Bool> = [],
  starts_odd: List<Bool> = [],
}

pub fn Room.new(photos: [Photo], page_count: Size, chapters: [Chapter]) -> Room {
  var groups = Map<Text, Size>(), spots = List<Spot>()
  for at, photo in photos {
    group = if photo.duplicate_group is some(name) { groups.get_or_insert(name, at) } else { at }
    is_portrait = photo.orientation == :portrait
    spots.push(Spot { chapter: number_for(photo, chapters), is_portrait, group })
  }

  parts = List.filled_by(max(chapters.size, 1), number => Part {
    limit: chapters.get(number)?.max_spreads.map(spreads => 2 * spreads) else Int.max_value(),
  })

  var room = Room { spots: Frozen.of(spots), page_count, parts }
  room.share_pages()
  room
}

pub fn Room.photo_count(self) -> Size { @spots.size }

// A day without chapters is all one.
pub fn Room.chapter_count(self) -> Size { @parts.size }
pub fn Room.chapter_of(self, at: Size) -> Size { @spots[at].chapter }
pub fn Room.is_portrait(self, at: Size) -> Bool { @spots[at].is_portrait }
pub fn Room.share_group(self, a: Size, b: Size) -> Bool { @spots[a].group == @spots[b].group }

// Returns the pick that is this photo, or a near duplicate of it.
pub fn Room.duplicate_of(self, at: Size) -> Size? { @holders.get(@spots[at].group) }

pub fn Room.fits(self, at: Size) -> Bool { @duplicate_of(at) is none and @has_pages_for(at) }

pub fn Room.has_pages_for(self, at: Size) -> Bool {
  part = @parts[@chapter_of(at)]
  part.pages + @pages_for(at) <= min(part.limit, part.available)
}

// Whether this photo would give its chapter too many spreads.
pub fn Room.overfills_chapter(self, at: Size) -> Bool {
  part = @parts[@chapter_of(at)]
  part.pages + @pages_for(at) > part.limit
}

// How many more pages its chapter takes with this photo than without.
pub fn Room.pages_for(self, at: Size) -> Int {
  slot = @slot_for(at)
  odd_before = @continues_odd(@ends_odd, slot - 1, at)
  odd_after = @continues_odd(@starts_odd, if @picks.get(slot) == at { slot + 1 } else { slot }, at)
  if @is_portrait(at) {
    if odd_before != odd_after { 0 } else { 1 }
  } else {
    if odd_before and odd_after { 2 } else { 1 }
  }
}

fn Room.slot_for(self, at: Size) -> Size { @picks.partition_point(pick => pick < at) }

// Whether the pick in a neighboring slot is marked as odd, and is in this photo's chapter.
fn Room.continues_odd(self, is_odd: [Bool], slot: Int, at: Size) -> Bool {
  is_odd.get(slot) == true and @chapter_of(@picks[slot]) == @chapter_of(at)
}

pub fn Room.add(edit self, at: Size) {
  @parts[@chapter_of(at)].pages += @pages_for(at)
  @holders[@spots[at].group] = at
  slot = @slot_for(at)
  @picks.insert(slot, at)
  @ends_odd.insert(slot, false)
  @starts_odd.insert(slot, false)
  @mark_runs(around: slot)
  @share_pages()
}

pub fn Room.remove(edit self, pick: Size) {
  @parts[@chapter_of(pick)].pages -= @pages_for(pick)
  _ = @holders.swap_remove(@spots[pick].group)
  slot = @picks.find(pick) else panic("only a pick is removed")
  _ = @picks.remove(slot)
  _ = @ends_odd.remove(slot)
  _ = @starts_odd.remove(slot)
  @mark_runs(around: slot)
  @share_pages()
}

// Only the portraits that run up to a slot, or on from it, are affected by a change there.
fn Room.mark_runs(edit self, around: Size) {
  for slot in around..@picks.size {
    at = @picks[slot]
    is_odd = @is_portrait(at) and not @continues_odd(@ends_odd, slot - 1, at)
    if slot > around and is_odd == @ends_odd[slot] { break }
    @ends_odd[slot] = is_odd
  }

  for slot in reverse 0..min(around + 1, @picks.size) {
    at = @picks[slot]
    is_odd = @is_portrait(at) and not @continues_odd(@starts_odd, slot + 1, at)
    if slot < around and is_odd == @starts_odd[slot] { break }
    @starts_odd[slot] = is_odd
  }
}

fn Room.share_pages(edit self) {
  // Every chapter but the album's last takes whole spreads.
  in_spreads = @parts.sum(part => part.pages.round_up(2))
  last = @parts.find_last_where(part => part.pages > 0) else 0
  blank_at_end = @parts[last].pages % 2
  for number, edit part in @parts {
    left = @page_count - (in_spreads - part.pages.round_up(2))
    part.available = if number < last { (left + blank_at_end) / 2 * 2 } else { left }
  }
}
