// A set of photos that obeys the album's hard rules. Whatever code does the choosing, it can't
// build a Selection that breaks them.
part proofs/selection

import ./catalog { Photo }
import ./chapter { Chapter, number_for }
import ./layout { Shape }
import ./promises {
  are_duplicates, half_pages, is_in_order, is_safe_swap, is_shut_out, is_valid,
  is_within_max_spreads, shapes_of,
}

// `picks` are positions in `photos`.
pub type Selection {
  pub readonly photos: [Photo],
  pub readonly page_count: Size,
  pub readonly chapters: [Chapter],
  pub readonly picks: List<Size>,
  shapes: Frozen<List<Shape>>,
}
  claim @shapes.value == shapes_of(@photos, @chapters)
  claim every at in @picks { at < @photos.size }
  claim every j in 0..@picks.size {
    every i in 0..j { @picks[i] < @picks[j] }
  }
  claim every a in @picks {
    every b in @picks { a == b or not clash(@photos[a], @photos[b]) }
  }
  claim fits(@shapes, @picks, @page_count)
  claim every number in 0..@chapters.size {
    is_within_max_spreads(@picks.map(at => @shapes[at]), @chapters, number)
  }

pub fn Selection.new(photos: [Photo], page_count: Size, chapters: [Chapter]) -> Selection {
  shapes: List<Shape> = photos.map(photo => (photo.orientation, number_for(photo, chapters)))
  Selection { photos, page_count, chapters, picks: [], shapes: Frozen.of(shapes) }
}

fn clash(a: Photo, b: Photo) -> Bool {
  a.id == b.id or (a.duplicate_group is not none and a.duplicate_group == b.duplicate_group)
}

fn with_pick(picks: [Size], at: Size) -> List<Size> {
  spec slot = picks.count(pick => pick < at)
  claim slot < result.size and result[slot] == at and result.without(slot) == picks
  claim result.has(at) and every pick in picks { result.has(pick) }
  claim every pick in result { pick == at or picks.has(pick) }
  claim if picks.strictly_sorted((a, b) => a < b) and not picks.has(at) {
    result.strictly_sorted((a, b) => a < b)
  }

  var larger = copy picks
  larger.insert(picks.count(pick => pick < at), at)
  larger
}

fn pages_of(shapes: [Shape], picks: [Size]) -> List<Size> {
  layout.page_numbers(picks.map(at => shapes[at]))
}

fn fits(shapes: [Shape], picks: [Size], page_count: Size) -> Bool {
  proved require every at in picks { at < shapes.size }
  claim result == (half_pages(picks.map(at => shapes[at])) <= 2 * page_count)

  pages_of(shapes, picks).all(page => page <= page_count)
}

fn Selection.chapter_fits(self, picks: [Size], number: Int) -> Bool {
  proved require every at in picks { at < @shapes.size }
  claim result == is_within_max_spreads(picks.map(at => @shapes[at]), @chapters, number)

  limit = @chapters.get(number)?.max_spreads else return true
  proof picks_in_chapter(@shapes, picks, number)
  fits(@shapes, picks.filter(at => @shapes[at].1 == number), 2 * limit)
}

pub fn Selection.picked(self) -> List<Photo> {
  claim if is_in_order(@photos) { is_valid(result, @page_count, @chapters) }

  @picks.map(at => @photos[at])
}

// The page of each pick.
pub fn Selection.pages(self) -> List<Size> {
  claim result.size == @picks.size and every page in result { 1 <= page <= @page_count }
  claim result.is_empty() or result[0] == 1
  claim every i, page in result {
    page == (half_pages(shapes_of(@picks.map(at => @photos[at]), @chapters)[..i + 1]) + 1) / 2
  }

  prove @picks.map(at => @shapes[at]) == shapes_of(@picks.map(at => @photos[at]), @chapters)
  pages_of(@shapes, @picks)
}

// Whether this photo is in, or can't go in beside those that are.
pub spec fn Selection.is_settled(self, at: Int) -> Bool {
  opaque

  0 <= at < @photos.size
    and (@picks.has(at)
      or is_shut_out(@photos[at], @picks.map(pick => @photos[pick]), @page_count, @chapters))
}

// Whether this is the earlier selection, perhaps with more picks.
pub spec fn Selection.extends(self, earlier: Selection) -> Bool {
  @photos == earlier.photos
    and @page_count == earlier.page_count
    and @chapters == earlier.chapters
    and every pick in earlier.picks { @picks.has(pick) }
}

// Adds a photo, unless it or a near duplicate is already in, or it would take too many pages
// or give its chapter too many spreads.
pub fn Selection.add(edit self, at: Size) -> Bool {
  require at < @photos.size
  claim @extends(old self) and every pick in @picks { pick == at or (old @picks).has(pick) }
  claim if is_in_order(@photos) { @is_settled(at) }

  if @picks.any(pick => clash(@photos[pick], @photos[at])) { return false }

  picks = with_pick(@picks, at)
  if not fits(@shapes, picks, @page_count) or not @chapter_fits(picks, @shapes[at].1) {
    proof overflow_settles(self, at, picks)
    return false
  }

  proof other_chapters_fit(self, picks, @picks.count(pick => pick < at))
  @picks = picks
  true
}

// Adds each of these photos in turn, unless the rules keep it out.
pub fn Selection.add_each(edit self, candidates: [Size]) {
  claim @extends(old self)
  claim every pick in @picks { candidates.has(pick) or (old @picks).has(pick) }
  claim if is_in_order(@photos) {
    every at in candidates { @is_settled(at) }
  }

  for at in candidates { _ = @add(at) }
}

// Whether this photo could take one pick's place, and leave every other where it is.
pub spec fn Selection.can_stand_in(self, slot: Int, at: Int) -> Bool {
  0 <= slot < @picks.size
    and 0 <= at < @photos.size
    and not @picks.has(at)
    and @shapes[at] == @shapes[@picks[slot]]
    and every i, pick in @picks {
      i == slot or ((i < slot) == (pick < at) and not are_duplicates(@photos[pick], @photos[at]))
    }
}

// Returns the photos that could stand in for one pick, and leave every other where it is.
pub fn Selection.stand_ins(self, slot: Size) -> List<Size> {
  require slot < @picks.size
  claim every at in result { @can_stand_in(slot, at) }

  pick = @picks[slot]
  start = if slot == 0 { 0 } else { @picks[slot - 1] + 1 }
  end = @picks.get(slot + 1) else @photos.size
  var found = List<Size>()
  for at in start..end {
    if at == pick or @shapes[at] != @shapes[pick] { continue }
    if not @picks.any(other => other != pick and clash(@photos[other], @photos[at])) {
      found.push(at)
    }
  }

  found
}
