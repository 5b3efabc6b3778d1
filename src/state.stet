// The stored data, and the rules that every change to it has to follow.
import server/private_rows { Private }
import server/saved_state { Tx }
import server/store
import ./catalog { Catalog }

pub type Title = Text where not it.is_blank() and it.char_count() <= 200
pub type PageCount = Int where 1 <= it <= 200

pub type Role = photographer

pub data Wedding { photographer: Text, title: Title, page_count: PageCount }

pub data WeddingIndexes { photographer: store.Index<Text> }

pub WeddingIndexes is store.Indexes<Text, Wedding> {
  fn add_keys(edit self, _id: Text, wedding: Wedding) { @photographer.add(wedding.photographer) }
}

// Every key begins with a wedding's id. Only access.stet can look inside a `Private` row, whose
// owner is its wedding.
pub type State {
  pub weddings: store.Table<Text, Wedding, store.InMemory, WeddingIndexes> = store.Table(),
  pub catalogs: store.Table<Text, Private<Catalog>> = store.Table(),
}

pub State is store.Tables

pub const database = saved_state.Database<State>.new()

// Returns none if the member has no part in this wedding.
pub fn State.role(self, wedding_id: Str, member_id: Str) -> Role? {
  wedding = try @weddings.get(wedding_id)
  if wedding.photographer == member_id { :photographer } else { none }
}

pub fn State.weddings_photographed_by(self, member_id: Str) -> List<Text> {
  @weddings.all_with_key(it => it.photographer, member_id).keys()
}

pub fn State.remove_wedding(edit self, wedding_id: Str) {
  State { weddings: _, catalogs: _ } = self  // A new table won't compile until it's listed here.
  @weddings.remove(wedding_id)
  @catalogs.remove(wedding_id)
}

// Deletes a removed member's weddings. The library calls it as that member.
pub fn State.remove_member(edit self, edit tx: Tx, _member_id: Str) {
  for wedding_id in @weddings_photographed_by(tx.user_id) { @remove_wedding(wedding_id) }
}

pub State is saved_state.Stored {
  keeps_members = true

  // This runs after every change, whichever route made it. If a rule is broken, nothing is saved.
  fn rules(before: State, after: State, edit tx: Tx) {
    // A new table won't compile until it's listed here.
    State { weddings, catalogs } = after

    only_own_weddings = weddings.all_old_rows(before.weddings, it => it.photographer == tx.user_id)
      and weddings.all_new_values(before.weddings, it => it.photographer, id => id == tx.user_id)
    tx.guard_rule("only its photographer changes a wedding", only_own_weddings)

    only_own_photos = catalogs.all_changes(before.catalogs, (wedding_id, _, _) => {
      before.role(wedding_id, tx.user_id) == :photographer
    })

    tx.guard_rule("only its photographer lists a wedding's photos", only_own_photos)

    tx.guard_rule(
      "a photographer has at most 100 weddings",
      weddings.count_by(it => it.photographer, tx.user_id) <= 100,
      message: "You have 100 weddings. Delete one first.",
    )
  }
}
