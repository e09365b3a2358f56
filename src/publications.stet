// The routes for publications, which are readings that hold still.
import error
import json { Json }
import server/http { Anyone, Created, Reply, Request, Response }
import server/verbs { Verbs }
import ./access { Librarian }
import ./assembly { Candidate, Entry, Reading }
import ./readings { ReadingView, Wanted }
import ./state { database, Name, Publication, State }

pub fn add_routes(edit router: http.Router<Text>) {
  router.read("GET /editions/:id/publications", list)
  router.read("GET /publications/:id", show)
  router.write("POST /publications", create)
  router.write("DELETE /publications/:id", withdraw)
}

data PublicationFields is Json { title: Name, copy_id: Text?, edition_id: Text? }

pub data PublicationView is Json {
  id: Text,
  title: Text,
  edition_id: Text,
  improvable: Int,
  reading: ReadingView,
}

data PublicationSummary { id: Text, title: Text }
data PublicationList is Json { publications: List<PublicationSummary> }

fn list(_: Anyone, request: Request, id: Str) -> PublicationList {
  database.read(request, state => {
    _ = error.found(state.editions.get(id))
    rows = state.publications.all_with_key(it => it.edition, id)
    PublicationList {
      publications: rows.to_list()
        .map(((key, it)) => PublicationSummary { id: key, title: it.title }),
    }
  })
}

fn show(_: Anyone, request: Request, id: Str) -> PublicationView {
  database.read(request, state => view_of(state, id))
}

// The reading is assembled inside the change, so that no scan can come or go before it's saved.
fn create(caller: Librarian, request: Request, fields: PublicationFields) -> Response {
  database.write(request, caller, (state, tx) => {
    access.check_role(tx, :librarian)
    wanted = wanted_by(state, fields)
    reading = readings.reading_of(state, wanted)
    id = tx.new_id()
    state.publications.insert(id, Publication {
      title: fields.title,
      edition_id: wanted.edition_id,
      reading,
    })

    Created(view_of(state, id)).respond()
  })
}

fn withdraw(caller: Librarian, request: Request, id: Str) -> Response {
  database.write(request, caller, (state, tx) => {
    access.check_role(tx, :librarian)
    _ = error.found(state.publications.get(id))
    state.publications.remove(id)
    http.empty(204)
  })
}

fn wanted_by(state: State, fields: PublicationFields) -> Wanted {
  match (fields.copy_id, fields.edition_id) {
    (some(id), none) => Wanted {
      edition_id: error.found(state.copies.get(id)).edition_id,
      favored: id,
    }
    (none, some(id)) => Wanted { edition_id: id, favored: none }
    else => fail error.bad_request("give exactly one of copy_id and edition_id")
  }
}

pub fn view_of(state: State, id: Str) -> PublicationView {
  Publication { title, edition_id, reading } = error.found(state.publications.get(id))
  improvable = count_improvable(state, edition_id, reading.entries)
  PublicationView { id, title, edition_id, improvable, reading: readings.view(state, reading) }
}

// Counts the gaps that the edition now has a scan of, and the illegible sides that it has legibly.
fn count_improvable(state: State, edition_id: Str, entries: [Entry]) -> Int {
  sides = assembly.by_side(entries.map(entry => entry.place), state.candidates(edition_id))
  var count = 0
  for at, entry in entries {
    if sides[at].any(scan => improves(scan, entry)) { count += 1 }
  }

  count
}

fn improves(scan: Candidate, entry: Entry) -> Bool {
  chosen = entry.source.scan() else return true
  chosen.legibility is :illegible and scan.legibility is :legible
}
