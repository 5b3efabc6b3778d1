// Who may do what. Handlers reach a wedding only through a Viewer, and don't test the caller
// themselves.
import error
import settings
import server/http { Request, SignedIn }
import server/private_rows { Reader }
import server/saved_state { Tx }
import server/verbs
import ./album { Album, Inputs }
import ./ballot { Ballot, Mark }
import ./catalog { Catalog, Name, Names, Photo, PhotoId, Photos }
import ./chapter { Chapters }
import ./cover { CoverChoices }
import ./spreads { AlbumResponse }
import ./state { Role, State, Wedding }
import ./studio { Studio }

// A signed-in caller who may create a wedding.
pub check Creator { pub readonly caller: SignedIn<Text> }

data Sent { request: Request }

pub Creator is verbs.Caller<Text> {
  checks = ["studio key"]

  fn admit(take caller: SignedIn<Text>, sent: Sent, edit _tx: verbs.NoDatabase) -> Creator {
    // A header that's repeated or isn't UTF-8 counts as no key, so it's ignored if none is set.
    key = sent.request.header("studio-key") catch error.Error { status: 400, .. } { none }
    if not settings.Given<Studio>.get().accepts(key) { fail error.forbidden(code: "not_allowed") }
    Creator { caller }
  }
}

// One of a wedding's people. The reader is for the rows that belong to that wedding.
pub check Viewer { reader: Reader, member_id: Text, pub readonly role: Role }

// Someone else's wedding gets 404, as if it didn't exist.
fn admit(state: State, member_id: Str, wedding_id: Str) -> Viewer {
  claim succeeds == (state.role(wedding_id, member_id) is not none)
  claim if succeeds {
    result.member_id == member_id and result.reader.owner == wedding_id
  }

  claim if succeeds { state.role(wedding_id, member_id) == result.role }

  role = error.found(state.role(wedding_id, member_id))
  Viewer { reader: private_rows.read_as(wedding_id), member_id, role }
}

pub type Action = see_wedding | manage | vote | overrule

table may(role: Role, action: Action) -> Bool {
  _                     | :see_wedding => true
  :photographer         | :manage      => true
  :partner or :relative | :vote        => true
  :partner              | :overrule    => true
  _                     | _            => false
}

fn Viewer.permit(self, action: Action) {
  if not may(@role, action) { fail error.forbidden(code: "not_allowed") }
}

pub fn Viewer.permit_mark(self, mark: Mark) {
  @permit(match mark {
    :favorite => :vote
    :must_have | :veto => :overrule
  })
}

pub fn viewer_for(state: State, caller: SignedIn<Text>, wedding_id: Str, action: Action) -> Viewer {
  spec role = state.role(wedding_id, caller.id)
  claim succeeds == match action {
    :see_wedding => role is not none
    :manage => role == :photographer
    :vote => role is some(:partner | :relative)
    :overrule => role == :partner
  }

  viewer = admit(state, caller.id, wedding_id)
  viewer.permit(action)
  viewer
}

// Use this inside a change, so that a proof of the rules knows who the change is for.
pub fn writer_for(state: State, tx: Tx, wedding_id: Str, action: Action) -> Viewer {
  viewer = admit(state, tx.user_id, wedding_id)
  viewer.permit(action)
  viewer
}

pub fn Viewer.wedding_id(self) -> Str { @reader.owner }

pub fn Viewer.wedding(self, state: State) -> Wedding {
  state.weddings.get(@wedding_id()) else panic("a Viewer's wedding exists")
}

fn Viewer.catalog(self, state: State) -> Frozen<Catalog> {
  stored = state.catalogs.get(@wedding_id()) else return Frozen.of(Catalog { photos: [] })
  stored.read(@reader) else panic("a catalog belongs to its wedding")
}

pub fn Viewer.photos(self, state: State) -> List<Photo> { @catalog(state).photos }

pub fn Viewer.photo_ids(self, state: State) -> Set<PhotoId> {
  Set.of(@catalog(state).photos.map(photo => photo.id))
}

// The catalog that a new list makes. Without new required guests, it has the present ones.
pub fn Viewer.catalog_with(self, state: State, photos: Photos, required_guests: Names?) -> Catalog {
  Catalog { photos, required_guests: required_guests else @catalog(state).required_guests }
}

pub fn Viewer.ids_dropped_by(self, state: State, new: Catalog) -> Set<PhotoId> {
  claim every id: PhotoId {
    result.has(id)
      == (any photo in state.listed_photos(@wedding_id()) { photo.id == id }
        and every photo in new.photos { photo.id != id })
  }

  @photo_ids(state).difference(Set.of(new.photos.map(photo => photo.id)))
}

// The family isn't shown which of them were thought important.
pub fn Viewer.required_guests(self, state: State) -> List<Name>? {
  claim (result is not none) == (@role == :photographer)

  if may(@role, :manage) { @catalog(state).required_guests } else { none }
}

pub fn Viewer.chapters(self, state: State) -> Chapters {
  stored = state.chapters.get(@wedding_id()) else return []
  stored.read(@reader) else panic("chapters belong to their wedding")
}

pub fn Viewer.cover_choices(self, state: State) -> CoverChoices {
  stored = state.cover_choices.get(@wedding_id()) else return []
  stored.read(@reader) else panic("choices of cover belong to their wedding")
}

pub fn Viewer.own_ballot(self, state: State) -> Ballot {
  stored = state.ballots.get((@wedding_id(), @member_id)) else return Ballot {}
  stored.read(private_rows.read_as(@member_id)) else panic("a ballot belongs to its voter")
}

// ## The album

// Everyone's ballots are read only to make the album, and they never leave this module.
pub type Proposal { inputs: Inputs, album: Album }
  claim @inputs.allow(@album)

fn Proposal.new(inputs: Inputs) -> Proposal {
  claim identical(result.inputs, inputs)

  made = album.make(
    inputs.catalog, inputs.page_count, inputs.ballots, inputs.chapters, inputs.cover_choices,
  )
  Proposal { album: made, inputs }
}

fn Viewer.inputs(self, state: State) -> Inputs {
  claim state.rows_of(@wedding_id()).is_read_as(result)

  ballots: List<Ballot> = state.ballots.all().under(@wedding_id()).values().map(stored => {
    stored.read(private_rows.read_as(stored.owner)) else panic("an owner can read their own row")
  })

  Inputs {
    catalog: @catalog(state),
    page_count: @wedding(state).page_count,
    ballots,
    chapters: @chapters(state),
    cover_choices: @cover_choices(state),
  }
}

pub fn Viewer.propose_album(self, state: State) -> Proposal { Proposal(@inputs(state)) }

// Returns none if anything has changed since the proposal, such as by a last-moment veto.
pub fn Viewer.current_album(self, state: State, proposal: Proposal) -> Album? {
  claim if result is some(made) { state.rows_of(@wedding_id()).allows(made) }

  if @inputs(state) != proposal.inputs { return none }
  prove state.rows_of(@wedding_id()).is_read_as(proposal.inputs)
  proposal.album
}

pub fn Viewer.album(self, state: State) -> AlbumResponse {
  spec saved = state.albums.row(@wedding_id())?.read(@reader)
  claim fails == (state.albums.row(@wedding_id()) is none)
  claim if succeeds {
    saved is some(made)
      and result.shows(made)
      and if @role == :photographer { result.has_advice_of(made) } else { result.has_only_photos() }
  }

  stored = state.albums.get(@wedding_id()) else fail error.conflict(
    "The album is made when the photographer closes the wedding.",
    code: "not_closed",
  )
  made = stored.read(@reader) else panic("an album belongs to its wedding")
  if may(@role, :manage) { spreads.for_photographer(made) } else { spreads.for_family(made) }
}
