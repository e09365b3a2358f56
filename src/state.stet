// The stored data, and the rules that every change to it follows.
import server/saved_state { Tx }
import server/store
import ./access { Role }
import ./numbering { Numbering }

pub type Name = Text where 1 <= it.char_count() <= 500, "must have 1 to 500 characters"

// One volume, as it was carved on one set of blocks. The same text on other blocks is another
// edition, since its sides begin and end at other words.
pub data Edition { title: Name, blocks: Name, numbering: Numbering }

// A copy: one stack of leaves that was printed from an edition's blocks.
pub data Printing { edition_id: Text, name: Name }

pub data CopyIndexes { edition: store.Index<Text> }

pub CopyIndexes is store.Indexes<Text, Printing> {
  fn add_keys(edit self, _id: Text, printing: Printing) { @edition.add(printing.edition_id) }
}

pub type State {
  pub editions: store.Table<Text, Edition> = store.Table(),
  pub copies: store.Table<Text, Printing, store.InMemory, CopyIndexes> = store.Table(),
}

pub State is store.Tables

// Returns an edition's copies with their ids, oldest first.
pub fn State.copies_of(self, edition_id: Str) -> List<(Text, Printing)> {
  @copies.all_with_key(it => it.edition, edition_id).to_list()
}

pub fn State.copy_count(self, edition_id: Str) -> Int {
  @copies.count_by(it => it.edition, edition_id)
}

pub const database = saved_state.Database<State>.new()

pub State is saved_state.Stored {
  keeps_members = true

  // This runs after every change, whichever route made it. If a rule is broken, nothing is saved.
  fn rules(before: State, after: State, edit tx: Tx) {
    // A new table won't compile until it's listed here.
    State { editions, copies } = after

    is_librarian = tx.role >= Role.librarian.rank
    catalog_is_safe = editions.all_changes(before.editions, (_, _, _) => is_librarian)
      and copies.all_changes(before.copies, (_, _, _) => is_librarian)
    tx.guard_rule("only a librarian changes the catalog", catalog_is_safe)

    is_consistent =
      editions.all_new_values(before.editions, it => it.numbering, it => it.problem() is none)
    tx.guard_rule("no numbering contradicts itself", is_consistent)

    copies_have_editions = copies.all_new_values(
      before.copies,
      it => it.edition_id,
      id => editions.has(id),
    )
      and editions.all_changes(
        before.editions,
        (id, _, _) => editions.has(id) or after.copy_count(id) == 0,
      )
    tx.guard_rule("every copy has an edition", copies_have_editions)

    // A request may break this rule. With a message, it gets 409.
    tx.guard_rule(
      "an edition has at most 30 copies",
      copies.all_new_values(before.copies, it => it.edition_id, id => after.copy_count(id) <= 30),
      message: "An edition can have at most 30 copies.",
    )
  }
}
