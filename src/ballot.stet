// One person's private marks.
import ./catalog { Photo, PhotoId }

pub type Mark = favorite | must_have | veto

// A mark stays while its photo is off the list, so that listing the photo again can't shed a veto.
// The marks are Frozen so that closing can hold every ballot without copying a million of them.
pub data Ballot { marks: Frozen<Map<PhotoId, Mark>> = Frozen.of(Map()) }

// A photo that's given none loses its mark.
pub fn Ballot.apply(edit self, changes: Map<PhotoId, Mark?>) {
  claim every id: PhotoId {
    @marks.get(id) == if changes.get(id) is some(change) { change } else { (old @marks).get(id) }
  }

  @marks.edit_value(marks => {
    for id, change in changes {
      if change is some(mark) { marks[id] = mark } else { _ = marks.swap_remove(id) }
    }
  })
}

pub fn Ballot.must_haves(self) -> List<PhotoId> {
  claim every id: PhotoId { result.has(id) == (@marks.get(id) == :must_have) }

  @marks.keys().filter(id => @marks.get(id) == :must_have)
}

pub fn Ballot.without_favorites(self) -> Ballot {
  claim every id: PhotoId {
    result.marks.get(id) == if @marks.get(id) == :favorite { none } else { @marks.get(id) }
  }

  var marks = copy @marks.value
  marks.retain((_, mark) => mark != :favorite)
  Ballot { marks: Frozen.of(marks) }
}

// One voter's mark on each photo of a list.
pub type Votes = List<Mark?>

// Keeps only what the ballots say of these photos. Someone who marked none of them leaves no trace.
pub fn votes_on(photos: [Photo], ballots: [Ballot]) -> List<Votes> {
  claim result == marked_rows(photos, ballots)

  var rows = List<Votes>()
  for at, ballot in ballots {
    invariant rows == marked_rows(photos, ballots[..at])

    row = photos.map(photo => ballot.marks.get(photo.id))
    if row.any(mark => mark is not none) { rows.push(row) }
  }

  rows
}

pub spec fn marked_rows(photos: [Photo], ballots: [Ballot]) -> [Votes] {
  last = ballots.last() else return []
  row = photos.map(photo => last.marks.get(photo.id))
  earlier = marked_rows(photos, ballots[..ballots.size - 1])
  if row.any(mark => mark is not none) { earlier + [row] } else { earlier }
}
