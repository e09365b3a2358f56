// The routes for publications, which are readings that hold still.
import error
import json { Json }
import server/http { Anyone, Created, Reply, Request, Response }
import server/verbs { Verbs }
import ./access { Librarian }
import ./assembly { Candidate, Entry, Reading }
import ./readings { ReadingView, Wanted }
import ./state { database, Name, Publication, State }

pub fn add_routes(edit router: http.Router<Text>) {
  router.read("GET /editions/:id/publications", list)
  router.read("GET /publications/:id", show)
  router.write("POST /publications", create)
  router.write("DELETE /publications/:id", withdraw)
}

data PublicationFields is Json { title: Name, copy_id: Text?, edition_id: Text? }

pub data PublicationView is Json {
  id: Text,
  title: Text,
  edition_id: Text,
  improvable: Int,
  reading: ReadingView,
}

data PublicationSummary { id: Text, title: Text }
data PublicationList is Json { publications: List<PublicationSummary> }

fn list(_: Anyone, request: Request, id: Str) -> PublicationList {
  database.read(request, state => {
    _ = error.found(state.editions.get(id))
    rows = state.publications.all_with_key(it => it.edition, id)
    PublicationList {
      publications: rows.to_list()
        .map(((key, it)) => PublicationSummary { id: key, title: it.title }),
    }
  })
}

fn show(_: Anyone, request: Request, id: Str) -> PublicationView {
  database.read(request, state => view_of(state, id))
}

// The reading is assembled inside the change, so that no scan can come or go before it's saved.
fn create(caller: Librarian, request: Request, fields: PublicationFields) -> Response {
  database.write(request, caller, (state, tx) => {
    access.check_role(tx, :librarian)
    publication = assembled(state, fields)
    id = tx.new_id()
    state.publications.insert(id, publication)
    Created(view_of(state, id)).respond()
  })
}

fn withdraw(caller: Librarian, request: Request, id: Str) -> Response {
  database.write(request, caller, (state, tx) => {
    access.check_role(tx, :librarian)
    _ = error.found(state.publications.get(id))
    state.publications.remove(id)
    http.empty(204)
  })
}

fn assembled(state: State, fields: PublicationFields) -> Publication {
  claim if succeeds { state.publication_fits(result) }

  // It's a reading of the copy or the edition that was named, and follows the rules of a live one.
  claim if succeeds {
    wanted = Wanted { edition_id: result.edition_id, favored: fields.copy_id }
    result.title == fields.title
      and fields.edition_id == (if fields.copy_id is none { some(result.edition_id) } else { none })
      and state.editions.row(result.edition_id) is some(edition)
      and wanted.is_met_by(state, edition.numbering.places(), result.reading)
  }

  wanted = wanted_by(state, fields)
  Publication {
    title: fields.title,
    edition_id: wanted.edition_id,
    reading: readings.reading_of(state, wanted),
  }
}

fn wanted_by(state: State, fields: PublicationFields) -> Wanted {
  match (fields.copy_id, fields.edition_id) {
    (some(id), none) => Wanted {
      edition_id: error.found(state.copies.get(id)).edition_id,
      favored: id,
    }
    (none, some(id)) => Wanted { edition_id: id, favored: none }
    else => fail error.bad_request("give exactly one of copy_id and edition_id")
  }
}

pub fn view_of(state: State, id: Str) -> PublicationView {
  claim succeeds == (state.publications.row(id) is not none)
  claim if succeeds and state.publications.row(id) is some(stored) {
    result.id == id
      and result.title == stored.title
      and result.edition_id == stored.edition_id
      and result.reading.presents(state, stored.reading)
      and result.improvable
        == stored.reading.entries.count(entry => is_improvable(state, stored.edition_id, entry))
  }

  Publication { title, edition_id, reading } = error.found(state.publications.get(id))
  improvable = count_improvable(state, edition_id, reading.entries)
  PublicationView { id, title, edition_id, improvable, reading: readings.view(state, reading) }
}

// Whether it's a gap where the edition now has a scan, or illegible where it now has a legible one.
spec fn is_improvable(state: State, edition_id: Str, entry: Entry) -> Bool {
  any scan: Candidate {
    state.stores_edition_scan(edition_id, scan)
      and scan.shows(entry.place)
      and (entry.source is :gap
        or (entry.source.scan()?.legibility == some(:illegible) and scan.legibility is :legible))
  }
}

fn count_improvable(state: State, edition_id: Str, entries: [Entry]) -> Int {
  claim result == entries.count(entry => is_improvable(state, edition_id, entry))

  sides = assembly.by_side(entries.map(entry => entry.place), state.candidates(edition_id))
  var count = 0
  for at, entry in entries {
    if sides[at].any(scan => improves(scan, entry)) { count += 1 }
  }

  count
}

fn improves(scan: Candidate, entry: Entry) -> Bool {
  chosen = entry.source.scan() else return true
  chosen.legibility is :illegible and scan.legibility is :legible
}
