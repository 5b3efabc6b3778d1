// The rules that every change to the stored data has to follow, whichever route made it. If one is
// broken, nothing is saved.
part of state

pub State is saved_state.Stored {
  keeps_members = true

  fn rules(before: State, after: State, edit tx: Tx) {
    // A new table won't compile until it's listed here. Give it a rule too.
    State {
      weddings: _,
      voters: _,
      invitations: _,
      catalogs: _,
      chapters: _,
      cover_choices: _,
      ballots: _,
      albums: _,
      held_until: _,
    } = after

    user_id = tx.user_id

    // These are proved for every route, as well as checked.
    is_managed = only_photographer_manages(before, after, user_id)
    kept_managed = tx.keeps_rule("only its photographer manages a wedding", is_managed)
    proved require kept_managed

    is_invited = joins_as_invited(before, after, user_id)
    kept_invited = tx.keeps_rule("joining uses up an invitation to that role", is_invited)
    proved require kept_invited

    may_remove = removes_rightly(before, after, user_id)
    kept_removal = tx.keeps_rule("only a relative can be removed, by the photographer", may_remove)
    proved require kept_removal

    is_own = marks_own_ballot(before, after, user_id)
    kept_own = tx.keeps_rule("only its voter changes a ballot", is_own)
    proved require kept_own

    kept_final = tx.keeps_rule("closing is final", closing_is_final(before, after))
    proved require kept_final

    // This is only proved. The rules on albums below check most of it as well.
    if not tx.skips_proof {
      proved require albums_keep_promises(before, after)
    }

    // These are only checked.
    tx.guard_rule(
      "only the couple have vetoes and must-haves",
      only_couple_overrules(before, after),
    )
    tx.guard_rule(
      "no album is saved with a vetoed photo",
      every_new_album(before, after, honors_vetoes),
    )
    tx.guard_rule("a saved album fits its page count", every_new_album(before, after, fits_pages))
    tx.guard_rule(
      "each spread of a saved album is of one chapter",
      every_new_album(before, after, keeps_chapters_apart),
    )
    tx.guard_rule(
      "a saved album keeps each chapter within its spreads",
      every_new_album(before, after, keeps_max_spreads),
    )
    tx.guard_rule(
      "a saved album has listed photos in order, with no near duplicates",
      every_new_album(before, after, has_listed_photos),
    )
    tx.guard_rule(
      "a saved album reports just what it left out",
      every_new_album(before, after, reports_omissions),
    )
    tx.guard_rule(
      "a saved album reports just the chapters that fell short",
      every_new_album(before, after, reports_short_chapters),
    )
    tx.guard_rule(
      "a saved album's cover is a listed choice, with no near duplicate on the pages",
      every_new_album(before, after, has_chosen_cover),
    )

    // A request may break these, so each has a message, which is sent with a 409.
    tx.guard_rule(
      "a wedding has at most two partners and 100 voters",
      has_seats(before, after),
      message: "A wedding has at most two partners, and 100 voters in all.",
    )

    tx.guard_rule(
      "a photographer has at most 100 weddings",
      after.weddings.count_by(it => it.photographer, user_id) <= 100,
      message: "You have 100 weddings. Delete one first.",
    )
  }
}

// That's its details, its photos, its chapters, its cover, closing it, and inviting people.
fn only_photographer_manages(before: State, after: State, user_id: Str) -> Bool {
  after.weddings.all_old_rows(before.weddings, it => it.photographer == user_id)
    and after.weddings.all_new_values(before.weddings, it => it.photographer, id => id == user_id)
    and after.catalogs.all_changes(
      before.catalogs,
      (id, _, _) => before.role(id, user_id) == :photographer,
    )
    and after.chapters.all_changes(
      before.chapters,
      (id, _, _) => before.role(id, user_id) == :photographer,
    )
    and after.cover_choices.all_changes(
      before.cover_choices,
      (id, _, _) => before.role(id, user_id) == :photographer,
    )
    and after.albums.all_changes(
      before.albums,
      (id, _, _) => before.role(id, user_id) == :photographer,
    )
    and after.held_until.all_changes(
      before.held_until,
      (id, _, _) => before.role(id, user_id) == :photographer,
    )
    and after.invitations.all_changes(before.invitations, (key, _, new) => {
      new is none or before.role(key.0, user_id) == :photographer
    })
}

fn joins_as_invited(before: State, after: State, user_id: Str) -> Bool {
  after.voters.all_changes(before.voters, ((wedding_id, member_id), _, new) => {
    voter = new else return true
    invited = before.invitations.all().under(wedding_id).to_list()
    member_id == user_id
      and invited.any(
        ((key, invitation)) => invitation.voter == voter and not after.invitations.has(key)
      )
  })
}

// Anyone may leave, and everyone goes when their wedding is deleted.
fn removes_rightly(before: State, after: State, user_id: Str) -> Bool {
  after.voters.all_changes(before.voters, ((wedding_id, member_id), was, _) => {
    voter = was else return true
    is_removable = voter.role == :relative or not after.weddings.has(wedding_id)
    member_id == user_id or (is_removable and before.role(wedding_id, user_id) == :photographer)
  })
}

// A ballot is also deleted along with its wedding, or with a relative who is removed.
fn marks_own_ballot(before: State, after: State, user_id: Str) -> Bool {
  after.ballots.all_changes(before.ballots, ((wedding_id, member_id), _, new) => {
    role = before.role(wedding_id, member_id)
    if new is some(stored) {
      return member_id == user_id
        and stored.owner == member_id
        and role is some(:partner | :relative)
    }

    member_id == user_id
      or not after.weddings.has(wedding_id)
      or (role == :relative and not after.voters.has((wedding_id, member_id)))
  })
}

// If the photographer could close twice, she could compare the albums to find out what someone had
// marked. A closed wedding can still be deleted, and people can still join it and leave.
fn closing_is_final(before: State, after: State) -> Bool {
  after.albums.all_changes(before.albums, (id, was, _) => was is none or not after.weddings.has(id))
    and after.weddings.all_changes(
      before.weddings,
      (id, was, new) => was is none or new is none or not before.is_closed(id),
    )
    and after.catalogs.all_changes(
      before.catalogs,
      (id, _, _) => not before.is_closed(id) or not after.weddings.has(id),
    )
    and after.chapters.all_changes(
      before.chapters,
      (id, _, _) => not before.is_closed(id) or not after.weddings.has(id),
    )
    and after.cover_choices.all_changes(
      before.cover_choices,
      (id, _, _) => not before.is_closed(id) or not after.weddings.has(id),
    )
    and after.ballots.all_changes(
      before.ballots,
      (key, _, _) => not before.is_closed(key.0) or not after.voters.has(key),
    )
}

fn only_couple_overrules(before: State, after: State) -> Bool {
  after.ballots.all_changes(before.ballots, ((wedding_id, member_id), _, new) => {
    stored = new else return true
    before.role(wedding_id, member_id) == :partner
      or unseal(stored).marks.all((_, mark) => mark == :favorite)
  })
}

// What `album.make` promises is true of a new album and its wedding's stored rows, so no route can
// save one that was made from stale or partial rows.
spec fn albums_keep_promises(before: State, after: State) -> Bool {
  every wedding_id: Text {
    if before.albums.row(wedding_id) is none and after.albums.row(wedding_id) is some(stored) {
      opened(stored) is some(saved) and after.rows_of(wedding_id).allows(saved)
    }
  }
}

// The rows that a wedding's album is made from. `ballots` has other weddings' too.
pub spec data Source {
  wedding_id: Text,
  wedding: Wedding?,
  catalog: Private<Frozen<Catalog>>?,
  chapters: Private<Chapters>?,
  cover_choices: Private<CoverChoices>?,
  ballots: SpecMap<(Text, Text), Private<Ballot>>,
}

pub spec fn State.rows_of(self, wedding_id: Text) -> Source {
  Source {
    wedding_id,
    wedding: @weddings.row(wedding_id),
    catalog: @catalogs.row(wedding_id),
    chapters: @chapters.row(wedding_id),
    cover_choices: @cover_choices.row(wedding_id),
    ballots: @ballots.contents(),
  }
}

pub spec fn Source.allows(self, saved: Album) -> Bool {
  opaque

  any inputs: Inputs { @is_read_as(inputs) and inputs.allow(saved) }
}

// Whether these are the wedding's page count, photos, chapters and choices of cover, and all of its
// ballots and no others.
pub spec fn Source.is_read_as(self, inputs: Inputs) -> Bool {
  @wedding?.page_count == inputs.page_count
    and match @catalog {
      some(stored) => opened(stored) == some(inputs.catalog)
      none => inputs.catalog.photos.is_empty() and inputs.catalog.required_guests.is_empty()
    }
    and match @chapters {
      some(stored) => opened(stored) == some(inputs.chapters)
      none => inputs.chapters.is_empty()
    }
    and match @cover_choices {
      some(stored) => opened(stored) == some(inputs.cover_choices)
      none => inputs.cover_choices.is_empty()
    }
    and every key: (Text, Text) {
      if key.0 == @wedding_id and @ballots.get(key) is some(stored) {
        any ballot in inputs.ballots { opened(stored) == some(ballot) }
      }
    }
    and every ballot in inputs.ballots {
      any key: (Text, Text) {
        key.0 == @wedding_id
          and @ballots.get(key) is some(stored)
          and opened(stored) == some(ballot)
      }
    }
}

spec fn opened<T: Copy + Owned>(stored: Private<T>) -> T? {
  stored.read(private_rows.read_as(stored.owner))
}

// These test an album against its wedding's stored rows, and share no code with the picker. Once
// it's saved, "closing is final" keeps those rows as they were.
fn every_new_album(before: State, after: State, holds: fn(State, Str, Album) -> Bool) -> Bool {
  after.albums.all_changes(
    before.albums,
    (wedding_id, _, new) => holds(after, wedding_id, unseal(new else return true)),
  )
}

fn stored_catalog(state: State, wedding_id: Str) -> Frozen<Catalog> {
  unseal(state.catalogs.get(wedding_id) else return Frozen.of(Catalog { photos: [] }))
}

fn stored_ballots(state: State, wedding_id: Str) -> List<Ballot> {
  state.ballots.all().under(wedding_id).values().map(stored => unseal(stored))
}

fn stored_chapters(state: State, wedding_id: Str) -> Chapters {
  unseal(state.chapters.get(wedding_id) else return [])
}

fn title_at(time: Moment, chapters: Chapters) -> Label? {
  (chapters.last_where(it => it.starts_at <= time) else chapters.first())?.title
}

fn honors_vetoes(state: State, wedding_id: Str, saved: Album) -> Bool {
  var ids = saved.slots.flat_map(slot => slot.alternates + [slot.photo.id])
  if saved.cover is some(some(front)) { ids.push(front.id) }
  stored_ballots(state, wedding_id).all(ballot => ids.all(id => ballot.marks.get(id) != :veto))
}

fn fits_pages(state: State, wedding_id: Str, saved: Album) -> Bool {
  wedding = state.weddings.get(wedding_id) else return false
  var last_page = 0, chapter = saved.slots.first()?.chapter
  for slots in saved.slots.chunks_by(slot => slot.page) {
    if slots[0].chapter != chapter { last_page = last_page.round_up(2) }
    are_paired = slots.map(slot => slot.photo.orientation) == [:portrait, :portrait]
    if slots[0].page != last_page + 1 or not (slots.size == 1 or are_paired) { return false }
    (last_page, chapter) = (slots[0].page, slots[0].chapter)
  }

  last_page <= wedding.page_count
}

fn keeps_chapters_apart(state: State, wedding_id: Str, saved: Album) -> Bool {
  chapters = stored_chapters(state, wedding_id)
  spreads = saved.slots.chunks_by(slot => slot.page.ceil_div(2))
  saved.slots.all(slot => slot.chapter == title_at(slot.photo.taken_at, chapters))
    and spreads.all(slots => slots.all(slot => slot.chapter == slots[0].chapter))
}

fn keeps_max_spreads(state: State, wedding_id: Str, saved: Album) -> Bool {
  titles = saved.slots.chunks_by(slot => slot.page.ceil_div(2)).map(slots => slots[0].chapter)
  stored_chapters(state, wedding_id).all(chapter => {
    limit = chapter.max_spreads else return true
    titles.count(title => title == chapter.title) <= limit
  })
}

fn has_listed_photos(state: State, wedding_id: Str, saved: Album) -> Bool {
  catalog = stored_catalog(state, wedding_id)
  var places = Map<PhotoId, Size>()
  for at, photo in catalog.photos { places[photo.id] = at }

  photos = saved.slots.map(slot => slot.photo)
  groups = photos.filter_map(photo => photo.duplicate_group)
  photos.all(photo => places.get(photo.id) is some(at) and catalog.photos[at] == photo)
    and saved.slots.all(slot => slot.alternates.all(id => places.has(id)))
    and Set.of(photos.map(photo => photo.id)).size == photos.size
    and Set.of(groups).size == groups.size
    and photos == photos.sorted_by(photo => (photo.taken_at, photo.id[..]))
}

fn reports_omissions(state: State, wedding_id: Str, saved: Album) -> Bool {
  var guests = Set.of(stored_catalog(state, wedding_id).required_guests), wanted = Set<PhotoId>()
  for ballot in stored_ballots(state, wedding_id) {
    for id, mark in ballot.marks.value {
      if mark == :must_have { _ = wanted.add(id) }
    }
  }

  guests = guests.difference(Set.of(saved.slots.flat_map(slot => slot.photo.people)))
  wanted = wanted.difference(Set.of(saved.slots.map(slot => slot.photo.id)))
  saved.missing_guests.sorted() == guests.keys().sorted()
    and saved.missing_must_haves == wanted.keys().sorted()
}

fn reports_short_chapters(state: State, wedding_id: Str, saved: Album) -> Bool {
  chapters = stored_chapters(state, wedding_id)
  if chapters.is_empty() { return saved.short_chapters is none }

  short = chapters.filter(it => saved.slots.count(slot => slot.chapter == it.title) < it.min_photos)
  saved.short_chapters == short.map(it => it.title)
}

fn has_chosen_cover(state: State, wedding_id: Str, saved: Album) -> Bool {
  some(some(front)) = saved.cover else return true
  choices = unseal(state.cover_choices.get(wedding_id) else return false)
  others = saved.slots.map(slot => slot.photo).filter(photo => photo != front)
  choices.has(front.id)
    and stored_catalog(state, wedding_id).photos.has(front)
    and others.filter_map(photo => photo.duplicate_group).all(it => it != front.duplicate_group)
}

// An invitation holds a seat until it's accepted or withdrawn.
fn has_seats(before: State, after: State) -> Bool {
  after.invitations.all_changes(before.invitations, ((wedding_id, _), _, _) => {
    seats = after.voters.all().under(wedding_id).values()
      + after.invitations.all().under(wedding_id).map(row => row.value().voter)
    seats.count(seat => seat.role == :partner) <= 2 and seats.size <= 100
  })
}
