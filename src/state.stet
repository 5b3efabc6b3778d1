// The stored data. rules.stet has the rules that every change to it has to follow.
part rules

import error
import server/private_rows { Private }
import server/saved_state { Tx }
import server/store
import ./access { Creator }
import ./album { Album, Inputs }
import ./ballot { Ballot }
import ./catalog { Catalog, Label, Name, Photo, PhotoId }
import ./chapter { Chapters }
import ./cover { CoverChoices }

pub type Title = Text where not it.is_blank() and it.char_count() <= 200
pub type PageCount = Int where 1 <= it <= 200

// A partner is one of the couple.
pub type Role = photographer | partner | relative
pub type VoterRole = Role where it != :photographer, "must be partner or relative"

pub data Wedding { photographer: Text, title: Title, page_count: PageCount }

pub data WeddingIndexes { photographer: store.Index<Text> }

pub WeddingIndexes is store.Indexes<Text, Wedding> {
  fn add_keys(edit self, _id: Text, wedding: Wedding) { @photographer.add(wedding.photographer) }
}

// One of the couple or a relative, under the name that the photographer gave them.
pub data Voter { name: Name, role: VoterRole }

pub data VoterIndexes { member: store.Index<Text> }

pub VoterIndexes is store.Indexes<(Text, Text), Voter> {
  fn add_keys(edit self, key: (Text, Text), _voter: Voter) { @member.add(key.1) }
}

pub data Invitation { voter: Voter, code_hash: Text }

pub data InvitationIndexes { code_hash: store.Index<Text> }

pub InvitationIndexes is store.Indexes<(Text, Text), Invitation> {
  fn add_keys(edit self, _key: (Text, Text), invitation: Invitation) {
    @code_hash.add_unique(invitation.code_hash)
  }
}

// Every key begins with a wedding's id, and a voter's or a ballot's goes on with a member's. A
// ballot is private to that member, and the other `Private` rows to their wedding.
pub type State {
  pub readonly weddings: store.Table<Text, Wedding, store.InMemory, WeddingIndexes> = store.Table(),
  pub voters: store.Table<(Text, Text), Voter, store.InMemory, VoterIndexes> = store.Table(),
  pub invitations: store.Table<(Text, Text), Invitation, store.InMemory, InvitationIndexes> =
    store.Table(),
  pub readonly catalogs: store.Table<Text, Private<Frozen<Catalog>>> = store.Table(),
  pub chapters: store.Table<Text, Private<Chapters>> = store.Table(),
  pub cover_choices: store.Table<Text, Private<CoverChoices>> = store.Table(),
  pub ballots: store.Table<(Text, Text), Private<Ballot>> = store.Table(),
  pub albums: store.Table<Text, Private<Album>> = store.Table(),
  held_until: store.Table<Text, Moment, store.Unsaved> = store.Table(),
}

pub State is store.Tables

pub const database = saved_state.Database<State>.new()

// Returns none if the member has no part in this wedding.
pub fn State.role(self, wedding_id: Str, member_id: Str) -> Role? {
  // The rules and the routes both call this, so only these claims would notice a mistake in it.
  claim (result == :photographer) == (@weddings.row(wedding_id)?.photographer == member_id)
  claim if result is some(:partner | :relative) {
    result == @voters.row((wedding_id, member_id))?.role
  }

  wedding = try @weddings.get(wedding_id)
  if wedding.photographer == member_id { return :photographer }
  @voters.get((wedding_id, member_id))?.role
}

// Other modules can add a wedding in no other way, so no route can skip the studio key.
pub fn State.add_wedding(edit self, _by: Creator, wedding_id: Str, wedding: Wedding) {
  @weddings.insert(wedding_id, wedding)
}

pub fn State.set_details(edit self, wedding_id: Str, title: Title, page_count: PageCount) {
  wedding = @weddings.get(wedding_id) else panic("only a wedding that exists is changed")
  @weddings.put(wedding_id, Wedding { ..wedding, title, page_count })
}

pub fn State.is_closed(self, wedding_id: Str) -> Bool { @albums.has(wedding_id) }

// Keeps a wedding from being edited while its album is picked. A request has only 30 seconds, so
// the hold then lapses, in case the closing has failed.
pub fn State.hold(edit self, wedding_id: Str, now: Moment) {
  @held_until.put(wedding_id, now + 30s)
}

pub fn State.check_open(self, wedding_id: Str, now: Moment) {
  if @is_closed(wedding_id) {
    fail error.conflict("This wedding is closed.", code: "closed")
  }

  if @held_until.get(wedding_id) is some(until) and now < until {
    fail error.conflict("This wedding is being closed.", code: "closing")
  }
}

pub fn State.weddings_photographed_by(self, member_id: Str) -> List<Text> {
  @weddings.all_with_key(it => it.photographer, member_id).keys()
}

pub fn State.weddings_joined_by(self, member_id: Str) -> List<Text> {
  @voters.all_with_key(it => it.member, member_id).keys().map(key => key.0)
}

pub spec fn State.listed_photos(self, wedding_id: Str) -> [Photo] {
  stored = @catalogs.row(wedding_id) else return []
  catalog = opened(stored) else return []
  catalog.photos
}

// Other modules can change a wedding's list in no other way.
pub fn State.list_photos(edit self, wedding_id: Str, catalog: Catalog, allow_dropping: Bool) {
  // A photo that comes back under a new id has shed its vetoes, so none may leave unasked.
  proved require allow_dropping or every listed in @listed_photos(wedding_id) {
    any photo in catalog.photos { photo.id == listed.id }
  }

  @catalogs.put(wedding_id, Private(wedding_id, Frozen.of(catalog)))
}

spec fn State.has_vetoed(self, wedding_id: Str, member_id: Str, id: PhotoId) -> Bool {
  @ballots.row((wedding_id, member_id)) is some(stored)
    and opened(stored) is some(ballot)
    and ballot.marks.get(id) == :veto
}

// Favorites go with their voter, but a partner's vetoes and must-haves stay behind. If the
// must-haves went, a vetoed one in the report would show that the partner who left had vetoed it.
pub fn State.remove_voter(edit self, wedding_id: Str, member_id: Str) {
  // The rules let people delete their own ballots, so only this claim keeps a veto from going too.
  claim every id: PhotoId {
    if (old self).role(wedding_id, member_id) == :partner
        and (old self).has_vetoed(wedding_id, member_id, id) {
      @has_vetoed(wedding_id, member_id, id)
    }
  }

  key: (Text, Text) = (wedding_id, member_id)
  is_partner = @role(wedding_id, member_id) == :partner
  @voters.remove(key)
  if is_partner and @ballots.get(key) is some(stored) {
    @ballots.put(key, Private(member_id, unseal(stored).without_favorites()))
  } else {
    @ballots.remove(key)
  }
}

// Only the functions that main.stet lists may call this.
fn unseal<T: Copy + Owned>(stored: Private<T>) -> T {
  stored.read(private_rows.read_as(stored.owner)) else panic("an owner can read their own row")
}

pub fn State.remove_wedding(edit self, wedding_id: Str) {
  // A new table won't compile until it's listed here.
  State {
    weddings: _,
    voters: _,
    invitations: _,
    catalogs: _,
    chapters: _,
    cover_choices: _,
    ballots: _,
    albums: _,
    held_until: _,
  } = self

  @weddings.remove(wedding_id)
  _ = @voters.remove_range(:under(wedding_id))
  _ = @invitations.remove_range(:under(wedding_id))
  @catalogs.remove(wedding_id)
  @chapters.remove(wedding_id)
  @cover_choices.remove(wedding_id)
  @albums.remove(wedding_id)
  @held_until.remove(wedding_id)
  _ = @ballots.remove_range(:under(wedding_id))
}

// Deletes one of a removed member's weddings, or their seat at another. The library calls it as
// that member, in a new change each time, until it returns false.
pub fn State.remove_next_part(edit self, edit tx: Tx, _member_id: Str) -> Bool {
  // No voter is added or edited. The proof that voters only join by invitation needs this.
  claim every key: (Text, Text) {
    @voters.row(key) is none or @voters.row(key) == (old @voters).row(key)
  }

  // One change may write only 64 MiB, and ballots are the large rows that this writes.
  claim every a: (Text, Text) {
    every b: (Text, Text) {
      a.0 == b.0
        or @ballots.row(a) == (old @ballots).row(a)
        or @ballots.row(b) == (old @ballots).row(b)
    }
  }

  if @voters.all_with_key(it => it.member, tx.user_id).limit(1).keys() is [(wedding_id, _)] {
    @remove_voter(wedding_id, tx.user_id)
    return true
  }

  if @weddings.all_with_key(it => it.photographer, tx.user_id).limit(1).keys() is [wedding_id] {
    @remove_wedding(wedding_id)
    return true
  }

  false
}
