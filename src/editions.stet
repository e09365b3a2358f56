// The routes for the catalog of editions.
import error
import json { Json }
import server/http { Anyone, Created, Reply, Request, Response }
import server/verbs { Verbs }
import ./access { Librarian }
import ./holds
import ./leaf { Leaf }
import ./numbering { Numbering, Problem }
import ./state { database, Edition, Name }

pub fn add_routes(edit router: http.Router<Text>) {
  router.read("GET /editions", list)
  router.read("GET /editions/:id", show)
  router.write("POST /editions", create)
  router.write("PATCH /editions/:id", correct)
  router.write("DELETE /editions/:id", delete)
}

// What a librarian may set.
data EditionFields is Json { title: Name, blocks: Name, numbering: Numbering }

data EditionSummary { id: Text, title: Text, blocks: Text }
data EditionPage is Json { editions: List<EditionSummary>, next: Text? }

data EditionView is Json {
  id: Text,
  title: Text,
  blocks: Text,
  numbering: Numbering,
  leaves: List<Leaf>,
}

data PageQuery is http.Query { from: Text = "" }

const page_size = 200

fn list(_: Anyone, request: Request, query: PageQuery) -> EditionPage {
  database.read(request, state => {
    page = state.editions.all().page(query.from, page_size, (id, edition) => {
      EditionSummary { id, title: edition.title, blocks: edition.blocks }
    })

    EditionPage { editions: page.items, next: page.next }
  })
}

fn show(_: Anyone, request: Request, id: Str) -> EditionView {
  database.read(request, state => view(id, error.found(state.editions.get(id))))
}

fn create(caller: Librarian, request: Request, fields: EditionFields) -> Response {
  database.write(request, caller, (state, tx) => {
    access.check_role(tx, :librarian)
    check_irregular_leaves(fields.numbering.irregular_leaves)
    edition = checked(fields)
    id = tx.new_id()
    state.editions.insert(id, edition)
    Created(view(id, edition)).respond()
  })
}

fn correct(
  caller: Librarian,
  request: Request,
  id: Str,
  patch: http.Patch<EditionFields>,
) -> Response {
  database.write(request, caller, (state, tx) => {
    access.check_role(tx, :librarian)
    Edition { title, blocks, numbering } = error.found(state.editions.get(id))
    stored = EditionFields { title, blocks, numbering }
    fields = patch.applied_to(stored)

    // A stored list may be from when plain numbers were accepted. It passes only if it's left out.
    irregular = fields.numbering.irregular_leaves
    if irregular != numbering.irregular_leaves or sends_irregular_leaves(patch, stored) {
      check_irregular_leaves(irregular)
    }

    edition = checked(fields)
    if edition.numbering.leaves() != numbering.leaves() { holds.check_edition_is_free(state, id) }
    state.editions.put(id, edition)
    http.json_of(200, view(id, edition))
  })
}

fn delete(caller: Librarian, request: Request, id: Str) -> Response {
  database.write(request, caller, (state, tx) => {
    access.check_role(tx, :librarian)
    _ = error.found(state.editions.get(id))
    holds.check_edition_is_free(state, id)
    if state.copy_count(id) > 0 {
      fail error.conflict("this edition has copies", code: "in_use")
    }

    state.editions.remove(id)
    http.empty(204)
  })
}

fn view(id: Str, edition: Edition) -> EditionView {
  Edition { title, blocks, numbering } = edition
  EditionView { id, title, blocks, numbering, leaves: numbering.leaves() }
}

// A patch shows what it has only by being applied.
fn sends_irregular_leaves(patch: http.Patch<EditionFields>, take stored: EditionFields) -> Bool {
  stored.numbering.irregular_leaves = []
  not patch.applied_to(stored).numbering.irregular_leaves.is_empty()
}

// A plain number would add no leaf, since that number has one already.
fn check_irregular_leaves(leaves: [Leaf]) {
  claim fails == any leaf in leaves { leaf is :plain(_) }

  for leaf in leaves {
    :plain(number) = leaf else continue
    fail error.bad_request(
      "{number} isn't irregular: record a second leaf with that number as \"{number}.1\"",
      code: "bad_numbering",
    )
  }
}

fn checked(fields: EditionFields) -> Edition {
  claim succeeds == fields.numbering.is_sound()
  claim if succeeds { result.numbering == fields.numbering }

  if fields.numbering.problem() is some(problem) { fail refusal(problem) }
  Edition { title: fields.title, blocks: fields.blocks, numbering: fields.numbering }
}

fn refusal(problem: Problem) -> error.Error {
  reason: error.Sentence = match problem {
    :backward => "first_leaf is after last_leaf"
    :out_of_range(number) => "{number} isn't between first_leaf and last_leaf"
    :used_twice(number) => "{number} is recorded twice"
    :misplaced(after) => "no leaf can be inserted after {after}"
    :repeated(after) => "a leaf that's inserted after {after} is recorded twice"
  }

  error.bad_request(reason, code: "bad_numbering")
}
