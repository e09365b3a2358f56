// The rules about accounts' roles, which the server library stores.
part of state

fn keep_role_rules(edit tx: Tx) {
  // Otherwise a librarian could appoint a second account, and come back after being dismissed.
  // This one is only guarded, since a proof can't know that a change begins with no new roles.
  may_give_them = tx.members.new_roles().all(given => access.may_give_rank(tx, given.role))
  tx.guard_rule("only a head librarian appoints a librarian", may_give_them)
}
