// The stored data, and the rules that every change to it follows.
import server/saved_state { Tx }
import server/store
import ./access { Role }
import ./numbering { Numbering }

pub type Name = Text where 1 <= it.char_count() <= 500, "must have 1 to 500 characters"

// One volume, as it was carved on one set of blocks. The same text on other blocks is another
// edition, since its sides begin and end at other words.
pub data Edition { title: Name, blocks: Name, numbering: Numbering }

pub type State { pub editions: store.Table<Text, Edition> = store.Table() }
pub State is store.Tables

pub const database = saved_state.Database<State>.new()

pub State is saved_state.Stored {
  keeps_members = true

  // This runs after every change, whichever route made it. If a rule is broken, nothing is saved.
  fn rules(before: State, after: State, edit tx: Tx) {
    // A new table won't compile until it's listed here.
    State { editions } = after

    is_librarian = tx.role >= Role.librarian.rank
    catalog_is_safe = editions.all_changes(before.editions, (_, _, _) => is_librarian)
    tx.guard_rule("only a librarian changes the catalog", catalog_is_safe)

    is_consistent =
      editions.all_new_values(before.editions, it => it.numbering, it => it.problem() is none)
    tx.guard_rule("no numbering contradicts itself", is_consistent)
  }
}
