// The rules about editions and copies. What a publication adds to them is in publications.stet.
part of state

fn keep_catalog_rules(before: State, after: State, edit tx: Tx) {
  may_change_it = access.is_by_librarian(tx) or catalog_is_unchanged(before, after)
  kept_by_librarian = tx.keeps_rule("only a librarian changes the catalog", may_change_it)
  proved require kept_by_librarian

  kept_sound = tx.keeps_rule("no numbering contradicts itself", numberings_are_sound(before, after))
  proved require kept_sound

  kept_irregular = tx.keeps_rule(
    "each irregular leaf is a leaf of its own",
    no_irregular_leaf_is_plain(before, after),
  )
  proved require kept_irregular

  kept_editions = tx.keeps_rule("every copy has an edition", copies_have_editions(before, after))
  proved require kept_editions

  kept_names = tx.keeps_rule(
    "a copy's name tells it from its edition's others",
    copy_names_are_clear(before, after),
  )
  proved require kept_names

  tx.guard_rule(
    "an edition has at most 30 copies",
    after.copies.all_new_values(
      before.copies,
      it => it.edition_id,
      id => after.copy_count(id) <= 30,
    ),
    message: "An edition can have at most 30 copies.",
  )
}

fn catalog_is_unchanged(before: State, after: State) -> Bool {
  after.editions.all_changes(before.editions, (_, _, _) => false)
    and after.copies.all_changes(before.copies, (_, _, _) => false)
}

// ## Editions

fn numberings_are_sound(before: State, after: State) -> Bool {
  after.editions.all_new_values(before.editions, it => it.numbering, it => it.problem() is none)
}

// A numbering has each inserted or joined leaf as a leaf of its own, but any other kind would be
// lost. A list that's older than this rule can stay until it's replaced.
fn no_irregular_leaf_is_plain(before: State, after: State) -> Bool {
  after.editions.all_new_values(
    before.editions,
    it => it.numbering.irregular_leaves,
    recorded => recorded.all(leaf => leaf is :inserted(_, _) | :joined(_)),
  )
}

// ## Copies

fn copies_have_editions(before: State, after: State) -> Bool {
  after.copies.all_new_values(before.copies, it => it.edition_id, id => after.editions.has(id))
    and after.editions.all_changes(before.editions, (id, _, _) => {
      after.editions.has(id) or after.copy_count(id) == 0
    })
}

// A page says where a substitute is from by name alone. A copy that's older than this rule can stay
// as it is.
fn copy_names_are_clear(before: State, after: State) -> Bool {
  after.copies.all_changes(before.copies, (id, earlier, later) => {
    printing = later else return true
    earlier == later or (printing.is_named() and not after.has_namesake(id, printing))
  })
}
