// The rules that every change to the stored data has to follow, whichever route made it. If one is
// broken, nothing is saved.
part of state

pub State is saved_state.Stored {
  keeps_members = true

  fn rules(before: State, after: State, edit tx: Tx) {
    // A new table won't compile until it's listed here. Give it a rule too.
    State { weddings: _, voters: _, invitations: _, catalogs: _, ballots: _, albums: _ } = after
    user_id = tx.user_id

    // These are proved for every route, as well as checked.
    is_managed = only_photographer_manages(before, after, user_id)
    kept_managed = tx.keeps_rule("only its photographer manages a wedding", is_managed)
    proved require kept_managed

    is_invited = joins_as_invited(before, after, user_id)
    kept_invited = tx.keeps_rule("joining uses up an invitation to that role", is_invited)
    proved require kept_invited

    may_remove = removes_rightly(before, after, user_id)
    kept_removal = tx.keeps_rule("only a relative can be removed, by the photographer", may_remove)
    proved require kept_removal

    is_own = marks_own_ballot(before, after, user_id)
    kept_own = tx.keeps_rule("only its voter changes a ballot", is_own)
    proved require kept_own

    kept_final = tx.keeps_rule("closing is final", closing_is_final(before, after))
    proved require kept_final

    // These are only checked.
    tx.guard_rule(
      "only the couple have vetoes and must-haves",
      only_couple_overrules(before, after),
    )
    tx.guard_rule("no album is saved with a vetoed photo", vetoes_hold(before, after))

    // A request may break these, so each has a message, which is sent with a 409.
    tx.guard_rule(
      "a wedding has at most two partners and 100 voters",
      has_seats(before, after),
      message: "A wedding has at most two partners, and 100 voters in all.",
    )

    tx.guard_rule(
      "a photographer has at most 100 weddings",
      after.weddings.count_by(it => it.photographer, user_id) <= 100,
      message: "You have 100 weddings. Delete one first.",
    )
  }
}

// That's its details, its photos, closing it, and inviting people.
fn only_photographer_manages(before: State, after: State, user_id: Str) -> Bool {
  after.weddings.all_old_rows(before.weddings, it => it.photographer == user_id)
    and after.weddings.all_new_values(before.weddings, it => it.photographer, id => id == user_id)
    and after.catalogs.all_changes(
      before.catalogs,
      (id, _, _) => before.role(id, user_id) == :photographer,
    )
    and after.albums.all_changes(
      before.albums,
      (id, _, _) => before.role(id, user_id) == :photographer,
    )
    and after.invitations.all_changes(before.invitations, (key, _, new) => {
      new is none or before.role(key.0, user_id) == :photographer
    })
}

fn joins_as_invited(before: State, after: State, user_id: Str) -> Bool {
  after.voters.all_changes(before.voters, ((wedding_id, member_id), _, new) => {
    voter = new else return true
    invited = before.invitations.all().under(wedding_id).to_list()
    member_id == user_id
      and invited.any(
        ((key, invitation)) => invitation.voter == voter and not after.invitations.has(key)
      )
  })
}

// Anyone may leave, and everyone goes when their wedding is deleted.
fn removes_rightly(before: State, after: State, user_id: Str) -> Bool {
  after.voters.all_changes(before.voters, ((wedding_id, member_id), was, _) => {
    voter = was else return true
    is_removable = voter.role == :relative or not after.weddings.has(wedding_id)
    member_id == user_id or (is_removable and before.role(wedding_id, user_id) == :photographer)
  })
}

// A ballot is also deleted along with its wedding, or with a relative who is removed.
fn marks_own_ballot(before: State, after: State, user_id: Str) -> Bool {
  after.ballots.all_changes(before.ballots, ((wedding_id, member_id), _, new) => {
    role = before.role(wedding_id, member_id)
    if new is some(stored) {
      return member_id == user_id
        and stored.owner == member_id
        and role is some(:partner | :relative)
    }

    member_id == user_id
      or not after.weddings.has(wedding_id)
      or (role == :relative and not after.voters.has((wedding_id, member_id)))
  })
}

// If the photographer could close twice, she could compare the albums to find out what someone had
// marked. A closed wedding can still be deleted, and people can still join it and leave.
fn closing_is_final(before: State, after: State) -> Bool {
  after.albums.all_changes(before.albums, (id, was, _) => was is none or not after.weddings.has(id))
    and after.weddings.all_changes(
      before.weddings,
      (id, was, new) => was is none or new is none or not before.is_closed(id),
    )
    and after.catalogs.all_changes(
      before.catalogs,
      (id, _, _) => not before.is_closed(id) or not after.weddings.has(id),
    )
    and after.ballots.all_changes(
      before.ballots,
      (key, _, _) => not before.is_closed(key.0) or not after.voters.has(key),
    )
}

fn only_couple_overrules(before: State, after: State) -> Bool {
  after.ballots.all_changes(before.ballots, ((wedding_id, member_id), _, new) => {
    stored = new else return true
    before.role(wedding_id, member_id) == :partner
      or unseal(stored).marks.all((_, mark) => mark == :favorite)
  })
}

// album.make is proved to leave vetoed photos out. This checks that it was given every veto.
fn vetoes_hold(before: State, after: State) -> Bool {
  after.albums.all_changes(before.albums, (wedding_id, _, new) => {
    ids = unseal(new else return true).slots.flat_map(slot => slot.alternates + [slot.photo.id])
    after.ballots.all().under(wedding_id).all(row => {
      ballot = unseal(row.value())
      ids.all(id => ballot.marks.get(id) != :veto)
    })
  })
}

// An invitation holds a seat until it's accepted or withdrawn.
fn has_seats(before: State, after: State) -> Bool {
  after.invitations.all_changes(before.invitations, ((wedding_id, _), _, _) => {
    seats = after.voters.all().under(wedding_id).values()
      + after.invitations.all().under(wedding_id).map(row => row.value().voter)
    seats.count(seat => seat.role == :partner) <= 2 and seats.size <= 100
  })
}
