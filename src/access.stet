// Who may do what. Anyone may read, volunteers upload scans, and librarians keep the catalog.
import error
import server/http
import server/saved_state { Tx }
import server/verbs

// Each role includes those above it in this table. `rank` is what's stored with an account.
pub table Role | rank: Int {
  reader       | 0
  volunteer    | 1
  librarian    | 2
}

// The account that a start of the server adds outranks other librarians, so it can dismiss them.
// It isn't a Role, since nobody can be appointed to it.
pub const head_librarian_rank = 3

pub fn role_name(rank: Int) -> Text {
  if rank == head_librarian_rank { return "head_librarian" }
  role = Role.all.first_where(role => role.rank == rank) else panic("no account has such a rank")
  role.name
}

// Anyone of at least a volunteer's rank.
pub type Volunteer = verbs.HasRole<Text, 1>

// main sets the server's staff role to a librarian's.
pub type Librarian = http.Staff<Text>

// The routes and the rules both call these three, so only their claims would notice a mistake in
// them.
pub fn is_by_librarian(tx: Tx) -> Bool {
  claim result == (tx.role > Role.volunteer.rank)

  tx.role >= Role.librarian.rank
}

// A volunteer looks after their own scans, and a librarian after everyone's.
pub fn may_change_scan(tx: Tx, volunteer_id: Str) -> Bool {
  claim if tx.user_id != volunteer_id { result == is_by_librarian(tx) }
  claim if tx.user_id == volunteer_id { result == (tx.role > Role.reader.rank) }

  is_by_librarian(tx) or (tx.role >= Role.volunteer.rank and tx.user_id == volunteer_id)
}

// Librarians appoint and dismiss volunteers, but only a head librarian appoints a librarian.
pub fn may_give_rank(tx: Tx, rank: Int) -> Bool {
  claim if rank > Role.volunteer.rank { result == (tx.role > Role.librarian.rank) }
  claim if rank <= Role.volunteer.rank { result == is_by_librarian(tx) }

  tx.role >= head_librarian_rank or (is_by_librarian(tx) and rank < Role.librarian.rank)
}

// A route's caller has already been checked, but the rules' proofs see only what a change tests.
pub fn check_role(tx: Tx, least: Role) {
  if tx.role < least.rank { fail error.forbidden() }
}
