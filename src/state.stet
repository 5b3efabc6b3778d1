// The stored data, and the rules that every change to it has to follow.
import error
import server/private_rows { Private }
import server/saved_state { Tx }
import server/store
import ./album { Album }
import ./ballot { Ballot }
import ./catalog { Catalog, Name }

pub type Title = Text where not it.is_blank() and it.char_count() <= 200
pub type PageCount = Int where 1 <= it <= 200

// A partner is one of the couple.
pub type Role = photographer | partner | relative
pub type VoterRole = Role where it != :photographer, "must be partner or relative"

pub data Wedding { photographer: Text, title: Title, page_count: PageCount }

pub data WeddingIndexes { photographer: store.Index<Text> }

pub WeddingIndexes is store.Indexes<Text, Wedding> {
  fn add_keys(edit self, _id: Text, wedding: Wedding) { @photographer.add(wedding.photographer) }
}

// One of the couple or a relative, under the name that the photographer gave them.
pub data Voter { name: Name, role: VoterRole }

pub data VoterIndexes { member: store.Index<Text> }

pub VoterIndexes is store.Indexes<(Text, Text), Voter> {
  fn add_keys(edit self, key: (Text, Text), _voter: Voter) { @member.add(key.1) }
}

pub data Invitation { voter: Voter, code_hash: Text }

pub data InvitationIndexes { code_hash: store.Index<Text> }

pub InvitationIndexes is store.Indexes<(Text, Text), Invitation> {
  fn add_keys(edit self, _key: (Text, Text), invitation: Invitation) {
    @code_hash.add_unique(invitation.code_hash)
  }
}

// Every key begins with a wedding's id, and a voter's or a ballot's goes on with a member's. A
// ballot is private to that member, and the other `Private` rows to their wedding.
pub type State {
  pub weddings: store.Table<Text, Wedding, store.InMemory, WeddingIndexes> = store.Table(),
  pub voters: store.Table<(Text, Text), Voter, store.InMemory, VoterIndexes> = store.Table(),
  pub invitations: store.Table<(Text, Text), Invitation, store.InMemory, InvitationIndexes> =
    store.Table(),
  pub catalogs: store.Table<Text, Private<Frozen<Catalog>>> = store.Table(),
  pub ballots: store.Table<(Text, Text), Private<Ballot>> = store.Table(),
  pub albums: store.Table<Text, Private<Album>> = store.Table(),
}

pub State is store.Tables

pub const database = saved_state.Database<State>.new()

// Returns none if the member has no part in this wedding.
pub fn State.role(self, wedding_id: Str, member_id: Str) -> Role? {
  wedding = try @weddings.get(wedding_id)
  if wedding.photographer == member_id { return :photographer }
  @voters.get((wedding_id, member_id))?.role
}

pub fn State.is_closed(self, wedding_id: Str) -> Bool { @albums.has(wedding_id) }

pub fn State.check_open(self, wedding_id: Str) {
  if @is_closed(wedding_id) {
    fail error.conflict("This wedding is closed.", code: "closed")
  }
}

pub fn State.weddings_photographed_by(self, member_id: Str) -> List<Text> {
  @weddings.all_with_key(it => it.photographer, member_id).keys()
}

pub fn State.weddings_joined_by(self, member_id: Str) -> List<Text> {
  @voters.all_with_key(it => it.member, member_id).keys().map(key => key.0)
}

// Those who have joined a wedding, and those who are invited to.
fn State.seats(self, wedding_id: Str) -> List<Voter> {
  @voters.all().under(wedding_id).values()
    + @invitations.all().under(wedding_id).map(row => row.value().voter)
}

// A partner's vetoes stay behind, with no name on them. Every other mark goes with its voter.
pub fn State.remove_voter(edit self, wedding_id: Str, member_id: Str) {
  key: (Text, Text) = (wedding_id, member_id)
  @voters.remove(key)
  vetoes = unseal(@ballots.get(key) else return).only_vetoes()
  if vetoes.marks.is_empty() {
    @ballots.remove(key)
  } else {
    @ballots.put(key, Private(member_id, vetoes))
  }
}

// Only the functions that main.stet lists may call this.
fn unseal<T: Copy + Owned>(stored: Private<T>) -> T {
  stored.read(private_rows.read_as(stored.owner)) else panic("an owner can read their own row")
}

pub fn State.remove_wedding(edit self, wedding_id: Str) {
  // A new table won't compile until it's listed here.
  State { weddings: _, voters: _, invitations: _, catalogs: _, ballots: _, albums: _ } = self
  @weddings.remove(wedding_id)
  _ = @voters.remove_range(:under(wedding_id))
  _ = @invitations.remove_range(:under(wedding_id))
  @catalogs.remove(wedding_id)
  @albums.remove(wedding_id)
  _ = @ballots.remove_range(:under(wedding_id))
}

// Deletes a removed member's weddings, and their seats at others. The library calls it as that
// member.
pub fn State.remove_member(edit self, edit tx: Tx, _member_id: Str) {
  for wedding_id in @weddings_photographed_by(tx.user_id) { @remove_wedding(wedding_id) }
  for wedding_id in @weddings_joined_by(tx.user_id) { @remove_voter(wedding_id, tx.user_id) }
}

pub State is saved_state.Stored {
  keeps_members = true

  // This runs after every change, whichever route made it. If a rule is broken, nothing is saved.
  fn rules(before: State, after: State, edit tx: Tx) {
    // A new table won't compile until it's listed here.
    State { weddings, voters, invitations, catalogs, ballots, albums } = after

    only_own_weddings = weddings.all_old_rows(before.weddings, it => it.photographer == tx.user_id)
      and weddings.all_new_values(before.weddings, it => it.photographer, id => id == tx.user_id)
    tx.guard_rule("only its photographer changes a wedding", only_own_weddings)

    only_own_photos = catalogs.all_changes(before.catalogs, (wedding_id, _, _) => {
      before.role(wedding_id, tx.user_id) == :photographer
    })

    tx.guard_rule("only its photographer lists a wedding's photos", only_own_photos)

    only_photographer_invites = invitations.all_changes(
      before.invitations,
      ((wedding_id, _), _, new) => {
        new is none or before.role(wedding_id, tx.user_id) == :photographer
      },
    )
    tx.guard_rule("only its photographer invites people to a wedding", only_photographer_invites)

    joined_as_invited = voters.all_changes(before.voters, ((wedding_id, member_id), _, new) => {
      voter = new else return true
      member_id == tx.user_id
        and before.invitations.all()
          .under(wedding_id)
          .to_list()
          .any(((key, invitation)) => { invitation.voter == voter and not invitations.has(key) })
    })

    tx.guard_rule("joining uses up an invitation to that role", joined_as_invited)

    rightly_removed = voters.all_changes(before.voters, ((wedding_id, member_id), was, _) => {
      voter = was else return true
      member_id == tx.user_id
        or (before.role(wedding_id, tx.user_id) == :photographer
          and (voter.role == :relative or not weddings.has(wedding_id)))
    })

    tx.guard_rule(
      "a partner stays unless they leave, and only the photographer removes a relative",
      rightly_removed,
    )

    only_own_marks = ballots.all_changes(before.ballots, ((wedding_id, member_id), _, new) => {
      role = before.role(wedding_id, member_id)
      if new is some(stored) {
        return member_id == tx.user_id
          and stored.owner == member_id
          and role is some(:partner | :relative)
      }

      member_id == tx.user_id
        or not weddings.has(wedding_id)
        or (role == :relative and not voters.has((wedding_id, member_id)))
    })

    tx.guard_rule(
      "only its voter changes a ballot, unless it goes with a wedding or a relative",
      only_own_marks,
    )

    only_couple_overrules = ballots.all_changes(
      before.ballots,
      ((wedding_id, member_id), _, new) => {
        stored = new else return true
        before.role(wedding_id, member_id) == :partner
          or unseal(stored).marks.all((_, mark) => mark == :favorite)
      },
    )
    tx.guard_rule("only the couple have vetoes and must-haves", only_couple_overrules)

    only_photographer_closes = albums.all_changes(before.albums, (wedding_id, _, _) => {
      before.role(wedding_id, tx.user_id) == :photographer
    })

    tx.guard_rule("only its photographer closes a wedding", only_photographer_closes)

    // If she could close twice, she could compare the albums to find out what someone had marked.
    closing_is_final = albums.all_changes(
      before.albums,
      (id, was, _) => was is none or not weddings.has(id),
    )
      and weddings.all_changes(
        before.weddings,
        (id, _, new) => new is none or not before.is_closed(id),
      )
      and catalogs.all_changes(
        before.catalogs,
        (id, _, _) => not before.is_closed(id) or not weddings.has(id),
      )
      and ballots.all_changes(
        before.ballots,
        (key, _, _) => not before.is_closed(key.0) or not voters.has(key),
      )
    tx.guard_rule("a closed wedding's album, details, photos and marks are final", closing_is_final)

    // album.make is proved to leave vetoed photos out. This checks that it was given every ballot.
    vetoes_hold = albums.all_changes(before.albums, (wedding_id, _, new) => {
      ids = unseal(new else return true).slots.flat_map(slot => slot.alternates + [slot.photo.id])
      ballots.all().under(wedding_id).all(row => {
        ballot = unseal(row.value())
        ids.all(id => ballot.marks.get(id) != :veto)
      })
    })

    tx.guard_rule("no album is saved with a vetoed photo", vetoes_hold)

    // A request may break the rules below, so each has a message, which is sent with a 409.
    tx.guard_rule(
      "a wedding has at most two partners and 100 voters",
      invitations.all_changes(before.invitations, ((wedding_id, _), _, _) => {
        seats = after.seats(wedding_id)
        seats.count(seat => seat.role == :partner) <= 2 and seats.size <= 100
      }),
      message: "A wedding has at most two partners, and 100 voters in all.",
    )

    tx.guard_rule(
      "a photographer has at most 100 weddings",
      weddings.count_by(it => it.photographer, tx.user_id) <= 100,
      message: "You have 100 weddings. Delete one first.",
    )
  }
}
