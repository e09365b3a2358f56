// The routes for the catalog of editions.
import error
import json { Json }
import server/http { Anyone, Created, Reply, Request, Response }
import server/verbs { Verbs }
import ./access { Librarian }
import ./holds
import ./leaf { Leaf }
import ./numbering { Numbering, Problem }
import ./state { database, Edition, Name }

pub fn add_routes(edit router: http.Router<Text>) {
  router.read("GET /editions", list)
  router.read("GET /editions/:id", show)
  router.write("POST /editions", create)
  router.write("PATCH /editions/:id", correct)
  router.write("DELETE /editions/:id", delete)
}

// What a librarian may set.
data EditionFields is Json { title: Name, blocks: Name, numbering: Numbering }

data EditionSummary { id: Text, title: Text, blocks: Text }
data EditionPage is Json { editions: List<EditionSummary>, next: Text? }

data EditionView is Json {
  id: Text,
  title: Text,
  blocks: Text,
  numbering: Numbering,
  leaves: List<Leaf>,
}

data PageQuery is http.Query { from: Text = "" }

const page_size = 200

fn list(_: Anyone, request: Request, query: PageQuery) -> EditionPage {
  database.read(request, state => {
    page = state.editions.all().page(query.from, page_size, (id, edition) => {
      EditionSummary { id, title: edition.title, blocks: edition.blocks }
    })

    EditionPage { editions: page.items, next: page.next }
  })
}

fn show(_: Anyone, request: Request, id: Str) -> EditionView {
  database.read(request, state => view(id, error.found(state.editions.get(id))))
}

fn create(caller: Librarian, request: Request, fields: EditionFields) -> Response {
  database.write(request, caller, (state, tx) => {
    access.check_role(tx, :librarian)
    edition = checked(fields, carried_over: [])
    id = tx.new_id()
    state.editions.insert(id, edition)
    Created(view(id, edition)).respond()
  })
}

// `body` is the patch as it was sent, since a Patch doesn't show which fields it has.
fn correct(
  caller: Librarian,
  request: Request,
  id: Str,
  body: http.Later<json.Doc>,
  patch: http.Patch<EditionFields>,
) -> Response {
  database.write(request, caller, (state, tx) => {
    access.check_role(tx, :librarian)
    Edition { title, blocks, numbering } = error.found(state.editions.get(id))
    fields = patch.applied_to(EditionFields { title, blocks, numbering })
    sends_list = body.read().at("numbering").at("irregular_leaves").has_value()
    edition =
      checked(fields, carried_over: if sends_list { [] } else { numbering.irregular_leaves })

    // This comes second, so that nobody withdraws a publication for a change that's invalid anyway.
    if edition.numbering.leaves() != numbering.leaves() { holds.check_edition_is_free(state, id) }
    state.editions.put(id, edition)
    http.json_of(200, view(id, edition))
  })
}

fn delete(caller: Librarian, request: Request, id: Str) -> Response {
  database.write(request, caller, (state, tx) => {
    access.check_role(tx, :librarian)
    _ = error.found(state.editions.get(id))
    holds.check_edition_is_free(state, id)
    if state.copy_count(id) > 0 {
      fail error.conflict("this edition has copies", code: "in_use")
    }

    state.editions.remove(id)
    http.empty(204)
  })
}

fn view(id: Str, edition: Edition) -> EditionView {
  Edition { title, blocks, numbering } = edition
  EditionView { id, title, blocks, numbering, leaves: numbering.leaves() }
}

// The whole check of an edition, whether it's new or corrected. `carried_over` is the stored list
// of irregular leaves, if the request left that out. It may be from when plain numbers were
// accepted, so it's the one list that may have them. A plain number is refused before any other
// fault.
fn checked(fields: EditionFields, carried_over: [Leaf]) -> Edition {
  claim succeeds
    == (fields.numbering.is_sound()
      and (fields.numbering.irregular_leaves == carried_over
        or every leaf in fields.numbering.irregular_leaves { leaf is not :plain(_) }))
  claim if succeeds { result.numbering == fields.numbering }

  EditionFields { title, blocks, numbering } = fields
  if numbering.irregular_leaves != carried_over {
    check_irregular_leaves(numbering.irregular_leaves)
  }

  if numbering.problem() is some(problem) { fail refusal(problem) }
  Edition { title, blocks, numbering }
}

// A plain number would add no leaf, since that number has one already.
fn check_irregular_leaves(leaves: [Leaf]) {
  claim fails == any leaf in leaves { leaf is :plain(_) }

  for leaf in leaves {
    :plain(number) = leaf else continue
    fail error.bad_request(
      "{number} isn't irregular: record a second leaf with that number as \"{number}.1\"",
      code: "bad_numbering",
    )
  }
}

fn refusal(problem: Problem) -> error.Error {
  reason: error.Sentence = match problem {
    :backward => "first_leaf is after last_leaf"
    :out_of_range(number) => "{number} isn't between first_leaf and last_leaf"
    :used_twice(number) => "{number} is recorded twice"
    :misplaced(after) => "no leaf can be inserted after {after}"
    :repeated(after) => "a leaf that's inserted after {after} is recorded twice"
  }

  error.bad_request(reason, code: "bad_numbering")
}
