// Who may do what. Anyone may read, volunteers upload scans, and librarians keep the catalog.
import server/http
import server/verbs

// Each role includes those above it in this table. `rank` is what's stored with an account.
pub table Role | rank: Int {
  reader       | 0
  volunteer    | 1
  librarian    | 2
}

// The account that the server starts with outranks other librarians, so that it can dismiss them.
pub const head_librarian_rank = 3

pub type Volunteer = verbs.HasRole<Text, 1>

// main sets the server's staff role to a librarian's.
pub type Librarian = http.Staff<Text>
