// The routes for the copies of an edition.
import error
import json { Json }
import server/http { Anyone, Created, Reply, Request, Response }
import server/verbs { Verbs }
import ./access { Librarian }
import ./holds
import ./state { database, Name, Printing, State }

pub fn add_routes(edit router: http.Router<Text>) {
  router.read("GET /editions/:id/copies", list)
  router.read("GET /copies/:id", show)
  router.write("POST /copies", create)
  router.write("PATCH /copies/:id", correct)
  router.write("DELETE /copies/:id", delete)
}

// What a librarian may set. The edition can be corrected, for a copy that turns out to be from
// other blocks.
data CopyFields is Json { edition_id: Text, name: Name }

data CopyView is Json { id: Text, edition_id: Text, name: Text }
data CopyList is Json { copies: List<CopyView> }

fn view(id: Str, printing: Printing) -> CopyView {
  CopyView { id, edition_id: printing.edition_id, name: printing.name }
}

fn list(_: Anyone, request: Request, id: Str) -> CopyList {
  database.read(request, state => {
    _ = error.found(state.editions.get(id))
    CopyList { copies: state.copies_of(id).map(((copy_id, printing)) => view(copy_id, printing)) }
  })
}

fn show(_: Anyone, request: Request, id: Str) -> CopyView {
  database.read(request, state => view(id, error.found(state.copies.get(id))))
}

fn create(caller: Librarian, request: Request, fields: CopyFields) -> Response {
  database.write(request, caller, (state, tx) => {
    access.check_role(tx, :librarian)
    id = tx.new_id()
    printing = checked(state, id, fields, stored: none)
    state.copies.insert(id, printing)
    Created(view(id, printing)).respond()
  })
}

fn correct(
  caller: Librarian,
  request: Request,
  id: Str,
  patch: http.Patch<CopyFields>,
) -> Response {
  database.write(request, caller, (state, tx) => {
    access.check_role(tx, :librarian)
    stored = error.found(state.copies.get(id))
    fields = patch.applied_to(CopyFields { edition_id: stored.edition_id, name: stored.name })
    printing = checked(state, id, fields, stored)
    state.copies.put(id, printing)
    http.json_of(200, view(id, printing))
  })
}

fn delete(caller: Librarian, request: Request, id: Str) -> Response {
  database.write(request, caller, (state, tx) => {
    access.check_role(tx, :librarian)
    _ = error.found(state.copies.get(id))
    holds.check_copy_is_free(state, id)
    if state.scans.count_under(id) > 0 {
      fail error.conflict("this copy has scans", code: "in_use")
    }

    state.copies.remove(id)
    http.empty(204)
  })
}

// The whole check of a copy, whether it's new or corrects the one that's `stored`. The order of the
// refusals matters to callers. A request that's invalid anyway gets its 400 first. A publication
// comes before a taken name, since no other name would get the move past it.
fn checked(state: State, id: Str, fields: CopyFields, stored: Printing?) -> Printing {
  _ = error.check_field("edition_id", state.editions.get(fields.edition_id), "isn't an edition")
  printing = Printing { edition_id: fields.edition_id, name: fields.name }

  // A stored name may be from when any was accepted, so it's judged only if something changes.
  if stored == some(printing) { return printing }

  if not printing.is_named() {
    fail error.with_field(error.bad_request("must have a letter or a digit"), "name")
  }

  if stored is some(was) and was.edition_id != printing.edition_id {
    holds.check_copy_is_free(state, id)
  }

  if state.has_namesake(id, printing) {
    fail error.conflict("another copy of this edition has that name", code: "name_taken")
  }

  printing
}
