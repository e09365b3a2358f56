// The routes that give a reader an ordered set of downloads.
import error
import json { Json }
import server/http { Anyone, Request }
import server/verbs { Verbs }
import ./assembly { Candidate, Entry, Reading }
import ./leaf { Leaf, Legibility, Side }
import ./scans
import ./state { database, State }

pub fn add_routes(edit router: http.Router<Text>) {
  router.read("GET /copies/:id/reading", read_copy)
  router.read("GET /editions/:id/reading", read_edition)
}

fn read_copy(_: Anyone, request: Request, id: Str) -> ReadingView {
  database.read(request, state => {
    edition_id = error.found(state.copies.get(id)).edition_id
    view(state, reading_of(state, edition_id, id))
  })
}

fn read_edition(_: Anyone, request: Request, id: Str) -> ReadingView {
  database.read(request, state => view(state, reading_of(state, id, none)))
}

fn reading_of(state: State, edition_id: Str, favored: Text?) -> Reading {
  edition = error.found(state.editions.get(edition_id))
  assembly.assemble(edition.numbering.places(), state.candidates(edition_id), favored)
}

data ReadingView is Json {
  main_copy: CopyView?,
  switches: Int,
  substitutes: Int,
  illegible: Int,
  gaps: Int,
  sides: List<SideView>,
}

data CopyView { id: Text, name: Text }
type SourceView = main | substitute | gap
data SideView { leaf: Leaf, side: Side, source: SourceView, scan: Download? }
data Download { from_copy: CopyView, legibility: Legibility, url: Text, file_name: Text }

fn view(state: State, reading: Reading) -> ReadingView {
  entries = reading.entries
  ReadingView {
    main_copy: reading.main_copy_id.map(id => copy_view(state, id)),
    switches: reading.switches(),
    substitutes: entries.count(entry => entry.source is :substitute(_)),
    illegible: entries.count(entry => entry.source.scan()?.legibility == some(:illegible)),
    gaps: entries.count(entry => entry.source is :gap),
    sides: List.filled_by(entries.size, at => side_view(state, at + 1, entries[at])),
  }
}

fn copy_view(state: State, id: Str) -> CopyView {
  printing = state.copies.get(id) else panic("every scan has a copy")
  CopyView { id, name: printing.name }
}

fn side_view(state: State, number: Int, entry: Entry) -> SideView {
  source: SourceView = match entry.source {
    :gap => :gap
    :main(_) => :main
    :substitute(_) => :substitute
  }

  scan = entry.source.scan().map(chosen => Download {
    from_copy: copy_view(state, chosen.copy_id),
    legibility: chosen.legibility,
    url: scans.image_url(chosen.copy_id, chosen.scan_id),
    file_name: file_name(state, number, entry, chosen),
  })

  SideView { leaf: entry.place.leaf, side: entry.place.side, source, scan }
}

// These sort in reading order, and still identify a substitute once it's been saved.
fn file_name(state: State, number: Int, entry: Entry, chosen: Candidate) -> Text {
  scan =
    state.scans.get((chosen.copy_id, chosen.scan_id)) else panic("a candidate is a stored scan")
  var name = "{number.zero_pad(4)}_{entry.place.leaf}_{entry.place.side.name}"
  if entry.source is :substitute(_) { name.add("_substitute-from-{chosen.copy_id}") }
  if chosen.legibility is :illegible { name.add("_illegible") }
  "{name}.{scan.format.extension}"
}
