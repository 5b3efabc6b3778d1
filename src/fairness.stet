// How much a photo would add to an album, given who is represented in it so far.
//
// A photo is worth 1 to someone who has nothing in the album yet, 1/2 to someone who has one photo
// in it, then 1/3, and so on. This is sequential proportional approval voting.
import ./ballot { Votes }
import ./catalog { max_photos, Name, Photo }
import ./chapter { Chapter, MinPhotos, number_for }

// Gains are compared a field at a time, so a later field only breaks ties. None of them rises as
// the album grows.
pub data Gain {
  must_have: Int,        // its worth to the partners who must have it
  required_guests: Int,  // how many it would be the first to show
  chapter: Int,          // its worth to its chapter, while that's short of its minimum
  voters: Int,           // its worth to the voters who chose it
  people: Int,           // its worth to the people in it
}

pub Gain is Ordered

// This stands for 1. Every number up to 36 divides it, so those fractions add up exactly.
const whole = 144_403_552_893_600

// What one more photo is worth to someone who has this many. Backtracking adds and removes photos
// too often to divide each time.
const worth_after: List<Int> = List.filled_by(max_photos + 1, count => whole / (count + 1))

// For some numbered people: how many photos each has in the album, and what one more is worth.
type Shares { counts: List<Int>, worths: List<Int> }

fn Shares.new(size: Size) -> Shares {
  Shares { counts: List.filled(size, 0), worths: List.filled(size, whole) }
}

fn Shares.worth_to(self, people: [Size]) -> Int { people.sum(person => @worths[person]) }

// What these people would lose with a photo that they all have.
fn Shares.loss_to(self, people: [Size]) -> Int {
  people.sum(person => worth_after[@counts[person] - 1])
}

fn Shares.adjust(edit self, people: [Size], change: Int) {
  for person in people {
    @counts[person] += change
    @worths[person] = worth_after[@counts[person]]
  }
}

// Who cares about one photo. Voters are numbered as they were given. The people in photos are
// numbered from the required guests on, so a required guest's number is their place in that list.
type Appeal {
  insisting: List<Size>,
  fans: List<Size>,
  people: List<Size>,
  required: List<Size>,
  chapter: Size?,
}

// Its methods name a photo by its position in the list that it was made from.
pub type Tally {
  pub readonly required_count: Size,
  appeals: Frozen<List<Appeal>>,
  must_haves: Shares,  // counts only each voter's own must-haves
  voters: Shares,      // counts their favorites as well
  people: Shares,
  chapters: Shares,
  min_photos: List<MinPhotos>,
}

pub fn Tally.new(
  photos: [Photo],
  required_guests: [Name],
  voters: [Votes],
  chapters: [Chapter],
) -> Tally {
  var numbers = Map<Text, Size>(), appeals = List<Appeal>()
  for number, guest in required_guests { numbers[guest] = number }

  for at, photo in photos {
    var insisting = List<Size>(), fans = List<Size>(), people = List<Size>()
    for voter, votes in voters {
      mark = votes[at]
      if mark is some(:must_have) { insisting.push(voter) }
      if mark is some(:must_have | :favorite) { fans.push(voter) }
    }

    for name in photo.people {
      next = numbers.size
      people.push(numbers.get_or_insert(name, next))
    }

    required = people.filter(person => person < required_guests.size)
    chapter = if chapters.is_empty() { none } else { some(number_for(photo, chapters)) }
    appeals.push(Appeal { insisting, fans, people, required, chapter })
  }

  Tally {
    required_count: required_guests.size,
    appeals: Frozen.of(appeals),
    must_haves: Shares(voters.size),
    voters: Shares(voters.size),
    people: Shares(numbers.size),
    chapters: Shares(chapters.size),
    min_photos: chapters.map(chapter => chapter.min_photos),
  }
}

pub fn Tally.gain(self, at: Size) -> Gain {
  appeal = @appeals[at]
  Gain {
    must_have: @must_haves.worth_to(appeal.insisting),
    required_guests: appeal.required.count(guest => not @shows(guest)),
    chapter: @worth_to_chapter(appeal),
    voters: @voters.worth_to(appeal.fans),
    people: @people.worth_to(appeal.people),
  }
}

fn Tally.worth_to_chapter(self, appeal: Appeal) -> Int {
  chapter = appeal.chapter else return 0
  if @chapters.counts[chapter] < @min_photos[chapter] { @chapters.worths[chapter] } else { 0 }
}

// What a pick adds to the others, which is what it would gain if it were taken out.
pub fn Tally.worth_of(self, pick: Size) -> Gain {
  appeal = @appeals[pick]
  Gain {
    must_have: @must_haves.loss_to(appeal.insisting),
    required_guests: appeal.required.count(guest => @people.counts[guest] == 1),
    chapter: @loss_to_chapter(appeal),
    voters: @voters.loss_to(appeal.fans),
    people: @people.loss_to(appeal.people),
  }
}

fn Tally.loss_to_chapter(self, appeal: Appeal) -> Int {
  chapter = appeal.chapter else return 0
  if @chapters.counts[chapter] <= @min_photos[chapter] { @chapters.loss_to([chapter]) } else { 0 }
}

pub fn Tally.shows(self, guest: Size) -> Bool { @people.counts[guest] > 0 }

pub fn Tally.missing_guests(self) -> List<Size> {
  List.filled_by(@required_count, guest => Size(guest)).filter(guest => not @shows(guest))
}

pub fn Tally.required_guests_in(self, at: Size) -> [Size] { @appeals[at].required }

// Whether just the same partners must have these two photos.
pub fn Tally.share_partners(self, a: Size, b: Size) -> Bool {
  @appeals[a].insisting == @appeals[b].insisting
}

pub fn Tally.add(edit self, at: Size) { @adjust(at, 1) }
pub fn Tally.remove(edit self, at: Size) { @adjust(at, -1) }

fn Tally.adjust(edit self, at: Size, change: Int) {
  @must_haves.adjust(@appeals[at].insisting, change)
  @voters.adjust(@appeals[at].fans, change)
  @people.adjust(@appeals[at].people, change)
  if @appeals[at].chapter is some(chapter) { @chapters.adjust([chapter], change) }
}
