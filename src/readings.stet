// The routes that give a reader an ordered set of downloads.
import error
import json { Json }
import server/http { Anyone, Request }
import server/verbs { Verbs }
import ./assembly { Candidate, Entry, Reading, switches_in }
import ./leaf { Leaf, Legibility, Place, Side }
import ./scans
import ./state { database, State }
import ./switching

pub fn add_routes(edit router: http.Router<Text>) {
  router.read("GET /copies/:id/reading", read_copy)
  router.read("GET /editions/:id/reading", read_edition)
}

fn read_copy(_: Anyone, request: Request, id: Str) -> ReadingView {
  database.read(request, state => copy_reading(state, id))
}

fn read_edition(_: Anyone, request: Request, id: Str) -> ReadingView {
  database.read(request, state => edition_reading(state, id))
}

pub fn copy_reading(state: State, id: Str) -> ReadingView {
  claim succeeds == (state.numbering_at(id) is not none)
  claim if succeeds
      and state.copies.row(id) is some(printing)
      and state.numbering_at(id) is some(numbering) {
    wanted = Wanted { edition_id: printing.edition_id, favored: id }
    any reading: Reading {
      wanted.is_met_by(state, numbering.places(), reading) and result.presents(state, reading)
    }
  }

  edition_id = error.found(state.copies.get(id)).edition_id
  view(state, reading_of(state, Wanted { edition_id, favored: id }))
}

pub fn edition_reading(state: State, id: Str) -> ReadingView {
  claim succeeds == (state.editions.row(id) is not none)
  claim if succeeds and state.editions.row(id)?.numbering is some(numbering) {
    wanted = Wanted { edition_id: id, favored: none }
    any reading: Reading {
      wanted.is_met_by(state, numbering.places(), reading) and result.presents(state, reading)
    }
  }

  view(state, reading_of(state, Wanted { edition_id: id, favored: none }))
}

// What was asked for: an edition's reading, or that of the `favored` one of its copies.
pub data Wanted { edition_id: Text, favored: Text? }

// Whether a side may be filled this way: by a stored scan of it from the same blocks that no other
// beats, or else by a gap.
spec fn Wanted.allows(self, state: State, place: Place, chosen: Candidate?) -> Bool {
  if chosen is some(scan) {
    state.stores_edition_scan(@edition_id, scan) and scan.shows(place) and every rival: Candidate {
      not (state.stores_edition_scan(@edition_id, rival)
        and rival.shows(place)
        and rival.beats(scan, @favored))
    }
  } else {
    every scan: Candidate {
      not (state.stores_edition_scan(@edition_id, scan) and scan.shows(place))
    }
  }
}

// Whether `chosen` fills each of `places` in a way that's allowed.
spec fn Wanted.allows_all(self, state: State, places: [Place], chosen: [Candidate?]) -> Bool {
  chosen.size == places.size and every at, place in places { @allows(state, place, chosen[at]) }
}

// Rules 1 to 5 in NOTES.md, said of the stored rows. `places` are the expected sides.
pub spec fn Wanted.is_met_by(self, state: State, places: [Place], reading: Reading) -> Bool {
  chosen = reading.entries.map(entry => entry.source.scan())
  reading.entries.map(entry => entry.place) == places
    and @allows_all(state, places, chosen)
    and (@favored is none or reading.main_copy_id == @favored)
    and reading.marks_substitutes()
    and every other: List<Candidate?> {
      if @allows_all(state, places, other) { switches_in(chosen) <= switches_in(other) }
    }
}

pub fn reading_of(state: State, wanted: Wanted) -> Reading {
  claim succeeds == (state.editions.row(wanted.edition_id) is not none)
  claim if succeeds and state.editions.row(wanted.edition_id) is some(edition) {
    wanted.is_met_by(state, edition.numbering.places(), result)
  }

  // A main copy that wasn't asked for is one of the edition's too.
  claim if succeeds and wanted.favored is none and result.main_copy_id is some(id) {
    state.copies.row(id)?.edition_id == some(wanted.edition_id)
  }

  // Every scan is of the right side, and from a copy that was printed from the same blocks.
  claim if succeeds {
    every entry in result.entries {
      if entry.source.scan() is some(scan) {
        state.stores_edition_scan(wanted.edition_id, scan) and scan.shows(entry.place)
      }
    }
  }

  // A reader never gets a gap when there's a scan, nor an illegible scan when there's a legible
  // one.
  claim if succeeds {
    every entry in result.entries {
      every stored: Candidate {
        if state.stores_edition_scan(wanted.edition_id, stored) and stored.shows(entry.place) {
          entry.source.scan() is some(scan)
            and (scan.legibility is :legible or stored.legibility is :illegible)
        }
      }
    }
  }

  // A side that the favored copy has legibly is never replaced.
  claim if succeeds {
    every entry in result.entries {
      every own: Candidate {
        if wanted.favored == some(own.copy_id)
            and state.stores_edition_scan(wanted.edition_id, own)
            and own.shows(entry.place)
            and own.legibility is :legible {
          entry.source is :main(scan) and scan.copy_id == own.copy_id
        }
      }
    }
  }

  Wanted { edition_id, favored } = wanted
  edition = error.found(state.editions.get(edition_id))
  assembly.assemble(edition.numbering.places(), state.candidates(edition_id), favored)
}

pub data ReadingView is Json {
  main_copy: CopySummary?,
  switches: Int,
  substitutes: Int,
  illegible: Int,
  gaps: Int,
  sides: List<SideView>,
}

pub data CopySummary { id: Text, name: Text }
pub type SourceView = main | substitute | gap
pub data SideView { leaf: Leaf, side: Side, source: SourceView, scan: Download? }
pub data Download { from_copy: CopySummary, legibility: Legibility, url: Text, file_name: Text }

// Whether this tells a reader just what's in `reading`, and its totals are those of its own sides.
pub spec fn ReadingView.presents(self, state: State, reading: Reading) -> Bool {
  @sides.size == reading.entries.size
    and (every at, entry in reading.entries { @sides[at].presents(state, entry) })
    and @main_copy?.id == reading.main_copy_id
    and (if @main_copy is some(main) { main.is_stored(state) })
    and @switches == switching.switches(@sides.map(side => side.scan?.from_copy.id))
    and @substitutes == @sides.count(side => side.source is :substitute)
    and @illegible == @sides.count(side => side.scan?.legibility == some(:illegible))
    and @gaps == @sides.count(side => side.source is :gap)
}

spec fn SideView.presents(self, state: State, entry: Entry) -> Bool {
  @leaf == entry.place.leaf and @side == entry.place.side and match (entry.source, @source, @scan) {
    (:gap, :gap, none) => true
    (:main(chosen), :main, some(download)) => download.presents(state, chosen)
    (:substitute(chosen), :substitute, some(download)) => download.presents(state, chosen)
      and download.file_name.contains("_substitute-from-{chosen.copy_id}")
    else => false
  }
}

spec fn Download.presents(self, state: State, chosen: Candidate) -> Bool {
  @from_copy.id == chosen.copy_id
    and @from_copy.is_stored(state)
    and @legibility == chosen.legibility
    and @url == "/copies/{chosen.copy_id}/scans/{chosen.scan_id}/image?file_name={@file_name}"
}

spec fn CopySummary.is_stored(self, state: State) -> Bool {
  state.copies.row(@id) is some(printing) and printing.name == @name
}

pub fn view(state: State, reading: Reading) -> ReadingView {
  claim result.presents(state, reading)

  entries = reading.entries
  ReadingView {
    main_copy: reading.main_copy_id.map(id => copy_view(state, id)),
    switches: reading.switches(),
    substitutes: entries.count(entry => entry.source is :substitute(_)),
    illegible: entries.count(entry => entry.source.scan()?.legibility == some(:illegible)),
    gaps: entries.count(entry => entry.source is :gap),
    sides: List.filled_by(entries.size, at => side_view(state, at + 1, entries[at])),
  }
}

fn copy_view(state: State, id: Str) -> CopySummary {
  printing = state.copies.get(id) else panic("every scan has a copy")
  CopySummary { id, name: printing.name }
}

fn side_view(state: State, number: Int, entry: Entry) -> SideView {
  claim result.presents(state, entry)

  source: SourceView = match entry.source {
    :gap => :gap
    :main(_) => :main
    :substitute(_) => :substitute
  }

  scan = entry.source.scan().map(chosen => {
    name = file_name(state, number, entry, chosen)
    Download {
      from_copy: copy_view(state, chosen.copy_id),
      legibility: chosen.legibility,
      url: "{scans.image_url(chosen.copy_id, chosen.scan_id)}?file_name={name}",
      file_name: name,
    }
  })

  SideView { leaf: entry.place.leaf, side: entry.place.side, source, scan }
}

// These sort in reading order, and still identify a substitute once it's been saved. They go in a
// link as they are, so they keep to the characters of `FileName` in scans.stet.
fn file_name(state: State, number: Int, entry: Entry, chosen: Candidate) -> Text {
  claim if entry.source is :substitute(_) { result.contains("_substitute-from-{chosen.copy_id}") }

  scan =
    state.scans.get((chosen.copy_id, chosen.scan_id)) else panic("a candidate is a stored scan")
  var name = "{number.zero_pad(4)}_{entry.place.leaf}_{entry.place.side.name}"
  if entry.source is :substitute(_) { name.add("_substitute-from-{chosen.copy_id}") }
  if chosen.legibility is :illegible { name.add("_illegible") }
  "{name}.{scan.format.extension}"
}
