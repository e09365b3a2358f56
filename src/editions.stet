// The routes for the catalog of editions.
import json { Json }
import server/http { Created, Reply, Request, Response }
import server/verbs { Verbs }
import ./access { Librarian }
import ./state { database, Edition, Name }

pub fn add_routes(edit router: http.Router<Text>) { router.write("POST /editions", create) }

data EditionFields is Json { title: Name, blocks: Name }
data EditionView is Json { id: Text, title: Text, blocks: Text }

fn view(id: Str, edition: Edition) -> EditionView {
  EditionView { id, title: edition.title, blocks: edition.blocks }
}

fn create(caller: Librarian, request: Request, fields: EditionFields) -> Response {
  database.write(request, caller, (state, tx) => {
    id = tx.new_id()
    edition = Edition { title: fields.title, blocks: fields.blocks }
    state.editions.insert(id, edition)
    Created(view(id, edition)).respond()
  })
}
