// Proves what no GET reveals. Nothing calls this code, but `stet prove` proves it.
import error
import server/http { SignedIn }
import server/private_rows { Private }
import ./ballot { Ballot }
import ./chapters { ChaptersResponse }
import ./closing
import ./covers { CoverBody }
import ./marks { MarksResponse }
import ./people { PeopleResponse }
import ./photos { PhotosResponse }
import ./spreads { AlbumResponse }
import ./state { State }
import ./weddings { WeddingResponse, WeddingsResponse }

// Every GET route that reads the stored data. Add a case for each new one.
pub type Get = weddings | wedding | photos | chapters | cover | people | marks | album

type Outcome =
  | weddings(WeddingsResponse)
  | wedding(WeddingResponse)
  | photos(PhotosResponse)
  | chapters(ChaptersResponse)
  | cover(CoverBody)
  | people(PeopleResponse)
  | marks(MarksResponse)
  | album(AlbumResponse)
  | refused(error.Error)

fn reply_to(state: State, caller: SignedIn<Text>, get: Get, wedding_id: Str) -> Outcome {
  match get {
    :weddings => :weddings(weddings.list_reply(state, caller))
    :wedding => :wedding(weddings.show_reply(state, caller, wedding_id))
    :photos => :photos(photos.list_reply(state, caller, wedding_id))
    :chapters => :chapters(chapters.list_reply(state, caller, wedding_id))
    :cover => :cover(covers.list_reply(state, caller, wedding_id))
    :people => :people(people.list_reply(state, caller, wedding_id))
    :marks => :marks(marks.list_reply(state, caller, wedding_id))
    :album => :album(closing.show_reply(state, caller, wedding_id))
  }
}

fn outcome_of(state: State, caller: SignedIn<Text>, get: Get, wedding_id: Str) -> Outcome {
  reply_to(state, caller, get, wedding_id) catch refusal { return :refused(refusal) }
}

// Adding, changing or removing someone else's ballot makes no difference to any reply or refusal.
// Ballots reach others only through the album that's saved at closing, and
// `album.who_vetoed_is_hidden` covers that.
pub fn others_marks_change_no_reply(
  edit state: State,
  caller: SignedIn<Text>,
  get: Get,
  wedding_id: Str,
  ballot_key: (Text, Text),
  other_ballot: Ballot?,
) -> ProofOnly<Bool> fails nothing {
  claim result

  (_, voter_id) = ballot_key
  if voter_id == caller.id { return proof_only(true) }

  before = outcome_of(state, caller, get, wedding_id)
  match other_ballot {
    some(ballot) => state.ballots.put(ballot_key, Private(voter_id, ballot))
    none => state.ballots.remove(ballot_key)
  }

  after = outcome_of(state, caller, get, wedding_id)
  proof_only(identical(before, after))
}

// Someone with no part in a wedding gets the same 404 whether or not it exists.
pub fn outsiders_find_nothing(
  state: State,
  caller: SignedIn<Text>,
  get: Get,
  wedding_id: Str,
) -> ProofOnly<Bool> fails nothing {
  claim result

  // This doesn't call `State.role`, or a mistake there would change the rule along with the code.
  has_part = state.weddings.get(wedding_id)?.photographer == caller.id
    or state.voters.has((wedding_id, caller.id))
  if has_part or get == :weddings { return proof_only(true) }

  outcome = outcome_of(state, caller, get, wedding_id)
  expected: Outcome = :refused(error.not_found())
  proof_only(identical(outcome, expected))
}
