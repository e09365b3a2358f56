// The routes for the copies of an edition.
import error
import json { Json }
import server/http { Anyone, Created, Reply, Request, Response }
import server/verbs { Verbs }
import ./access { Librarian }
import ./holds
import ./state { database, Name, Printing, State }

pub fn add_routes(edit router: http.Router<Text>) {
  router.read("GET /editions/:id/copies", list)
  router.read("GET /copies/:id", show)
  router.write("POST /copies", create)
  router.write("PATCH /copies/:id", correct)
  router.write("DELETE /copies/:id", delete)
}

// What a librarian may set. The edition can be corrected, for a copy that turns out to be from
// other blocks.
data CopyFields is Json { edition_id: Text, name: Name }

data CopyView is Json { id: Text, edition_id: Text, name: Text }
data CopyList is Json { copies: List<CopyView> }

fn view(id: Str, printing: Printing) -> CopyView {
  CopyView { id, edition_id: printing.edition_id, name: printing.name }
}

fn list(_: Anyone, request: Request, id: Str) -> CopyList {
  database.read(request, state => {
    _ = error.found(state.editions.get(id))
    CopyList { copies: state.copies_of(id).map(((copy_id, printing)) => view(copy_id, printing)) }
  })
}

fn show(_: Anyone, request: Request, id: Str) -> CopyView {
  database.read(request, state => view(id, error.found(state.copies.get(id))))
}

fn create(caller: Librarian, request: Request, fields: CopyFields) -> Response {
  database.write(request, caller, (state, tx) => {
    access.check_role(tx, :librarian)
    id = tx.new_id()
    printing = checked(state, fields)
    check_is_named(printing)
    check_name_is_free(state, id, printing)
    state.copies.insert(id, printing)
    Created(view(id, printing)).respond()
  })
}

fn correct(
  caller: Librarian,
  request: Request,
  id: Str,
  patch: http.Patch<CopyFields>,
) -> Response {
  database.write(request, caller, (state, tx) => {
    access.check_role(tx, :librarian)
    Printing { edition_id, name } = error.found(state.copies.get(id))
    printing = checked(state, patch.applied_to(CopyFields { edition_id, name }))

    // A stored name may be from when any was accepted, so it's judged only if something changes.
    if printing != Printing { edition_id, name } {
      check_is_named(printing)
      if printing.edition_id != edition_id { holds.check_copy_is_free(state, id) }
      check_name_is_free(state, id, printing)
    }

    state.copies.put(id, printing)
    http.json_of(200, view(id, printing))
  })
}

fn delete(caller: Librarian, request: Request, id: Str) -> Response {
  database.write(request, caller, (state, tx) => {
    access.check_role(tx, :librarian)
    _ = error.found(state.copies.get(id))
    holds.check_copy_is_free(state, id)
    if state.scans.count_under(id) > 0 {
      fail error.conflict("this copy has scans", code: "in_use")
    }

    state.copies.remove(id)
    http.empty(204)
  })
}

fn checked(state: State, fields: CopyFields) -> Printing {
  _ = error.check_field("edition_id", state.editions.get(fields.edition_id), "isn't an edition")
  Printing { edition_id: fields.edition_id, name: fields.name }
}

fn check_is_named(printing: Printing) {
  if not printing.is_named() {
    fail error.with_field(error.bad_request("must have a letter or a digit"), "name")
  }
}

fn check_name_is_free(state: State, id: Str, printing: Printing) {
  if state.has_namesake(id, printing) {
    fail error.conflict("another copy of this edition has that name", code: "name_taken")
  }
}
