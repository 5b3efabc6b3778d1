// One person's private marks.
import ./catalog { PhotoId }

pub type Mark = favorite | must_have | veto

// A mark stays while its photo is off the list, so that listing the photo again can't shed a veto.
// The marks are Frozen so that closing can hold every ballot without copying a million of them.
pub data Ballot { marks: Frozen<Map<PhotoId, Mark>> = Frozen.of(Map()) }

// A photo that's given none loses its mark.
pub fn Ballot.apply(edit self, changes: Map<PhotoId, Mark?>) {
  @marks.edit_value(marks => {
    for id, change in changes {
      if change is some(mark) { marks[id] = mark } else { _ = marks.swap_remove(id) }
    }
  })
}

pub fn Ballot.must_haves(self) -> List<PhotoId> {
  claim every id: PhotoId { result.has(id) == (@marks.get(id) == :must_have) }

  @marks.keys().filter(id => @marks.get(id) == :must_have)
}

pub fn Ballot.without_favorites(self) -> Ballot {
  claim every id: PhotoId {
    result.marks.get(id) == if @marks.get(id) == :favorite { none } else { @marks.get(id) }
  }

  var marks = copy @marks.value
  marks.retain((_, mark) => mark != :favorite)
  Ballot { marks: Frozen.of(marks) }
}
