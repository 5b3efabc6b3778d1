// A set of photos that obeys the album's hard rules. Whatever code does the choosing, it can't
// build a Selection that breaks them.
import ./catalog { Photo }
import ./layout

// `picks` are positions in `photos`.
pub type Selection {
  pub readonly photos: [Photo],
  pub readonly page_count: Size,
  pub readonly picks: List<Size>,
}
  claim every at in @picks { at < @photos.size }
  claim every j in 0..@picks.size {
    every i in 0..j { @picks[i] < @picks[j] }
  }
  claim every a in @picks {
    every b in @picks { a == b or not clash(@photos[a], @photos[b]) }
  }
  claim fits(@photos, @picks, @page_count)

pub fn Selection.new(photos: [Photo], page_count: Size) -> Selection {
  Selection { photos, page_count, picks: [] }
}

fn clash(a: Photo, b: Photo) -> Bool {
  a.id == b.id or (a.duplicate_group is not none and a.duplicate_group == b.duplicate_group)
}

fn pages_of(photos: [Photo], picks: [Size]) -> List<Size> {
  layout.page_numbers(picks.map(at => photos[at].orientation))
}

fn fits(photos: [Photo], picks: [Size], page_count: Size) -> Bool {
  pages_of(photos, picks).all(page => page <= page_count)
}

// The page of each pick.
pub fn Selection.pages(self) -> List<Size> {
  claim result.size == @picks.size and every page in result { 1 <= page <= @page_count }

  pages_of(@photos, @picks)
}

// Adds a photo, unless it or a near duplicate is already in, or it would take too many pages.
pub fn Selection.add(edit self, at: Size) -> Bool {
  require at < @photos.size

  if @picks.any(pick => clash(@photos[pick], @photos[at])) { return false }
  var picks = copy @picks
  picks.insert(picks.count(pick => pick < at), at)
  if not fits(@photos, picks, @page_count) { return false }
  @picks = picks
  true
}

// Returns the photos that could stand in for one pick, and leave every other where it is.
pub fn Selection.stand_ins(self, slot: Size) -> List<Size> {
  require slot < @picks.size

  pick = @picks[slot]
  start = if slot == 0 { 0 } else { @picks[slot - 1] + 1 }
  end = @picks.get(slot + 1) else @photos.size
  var found = List<Size>()
  for at in start..end {
    if at == pick or @photos[at].orientation != @photos[pick].orientation { continue }
    if not @picks.any(other => other != pick and clash(@photos[other], @photos[at])) {
      found.push(at)
    }
  }

  found
}
