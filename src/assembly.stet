// Assembles a reading from the scans of an edition's copies.
import ./leaf { Legibility, Place }
import ./switching

// What a choice needs to know of a scan. `place` is its label.
pub data Candidate { copy_id: Text, scan_id: Text, place: Place, legibility: Legibility }

// A substitute is a scan from any copy but the reading's main one.
pub type Source = gap | main(Candidate) | substitute(Candidate)

pub data Entry { place: Place, source: Source }

// There's no main copy if none was asked for and nothing has been scanned.
pub data Reading { main_copy_id: Text?, entries: List<Entry> }

pub fn Source.scan(self) -> Candidate? {
  match self {
    :gap => none
    :main(scan) | :substitute(scan) => scan
  }
}

// Returns an entry for each of `places`. The `favored` copy gives way only to a more legible scan.
// If there's none, the main copy is whichever supplies the most sides.
pub fn assemble(places: [Place], scans: [Candidate], favored: Text?) -> Reading {
  chosen = choose(by_side(places, scans), favored)
  main_copy_id = favored else most_used_copy(chosen)
  entries = List.filled_by(places.size, at => {
    Entry { place: places[at], source: source_of(chosen[at], main_copy_id) }
  })

  Reading { main_copy_id, entries }
}

pub fn Reading.switches(self) -> Int {
  switching.count_switches(@entries.map(entry => entry.source.scan()?.copy_id))
}

// Returns the scans of each of `places`. A scan whose label names none of them is left out.
pub fn by_side(places: [Place], scans: [Candidate]) -> List<List<Candidate>> {
  by_label = scans.group_by(scan => scan.place)
  places.map(place => scans_of(place, by_label))
}

fn scans_of(place: Place, by_label: Map<Place, List<Candidate>>) -> List<Candidate> {
  var found = List<Candidate>()
  for leaf in place.leaf.labels() {
    if by_label.get(Place { leaf, side: place.side }) is some(scans) { found.extend(scans) }
  }

  found
}

// Picks one of each side's scans, or none for a side that has none.
fn choose(sides: [List<Candidate>], favored: Text?) -> List<Candidate?> {
  shortlists = sides.map(scans => shortlist(scans, favored))
  copy_ids = switching.fewest_switches(shortlists.map(scans => copies_in(scans)))
  List.filled_by(sides.size, at => newest_from(shortlists[at], copy_ids[at]))
}

// Returns the scans of one side that are equally good, so that only switches decide between them.
fn shortlist(scans: [Candidate], favored: Text?) -> List<Candidate> {
  best = scans.map(scan => merit(scan, favored)).max()
  scans.filter(scan => some(merit(scan, favored)) == best)
}

table merit_of(legibility: Legibility, is_favored: Bool) -> Int {
  :legible   | true  => 3
  :legible   | false => 2
  :illegible | true  => 1
  :illegible | false => 0
}

fn merit(scan: Candidate, favored: Text?) -> Int {
  merit_of(scan.legibility, favored == some(scan.copy_id))
}

fn copies_in(scans: [Candidate]) -> List<Text> {
  var ids = List<Text>()
  for scan in scans { ids.push_unique(scan.copy_id) }
  ids
}

// Ids sort in the order that they were made, so a rescan takes the place of the earlier scan.
fn newest_from(scans: [Candidate], copy_id: Text?) -> Candidate? {
  scans.filter(scan => some(scan.copy_id) == copy_id).max_by(scan => scan.scan_id)
}

fn most_used_copy(chosen: [Candidate?]) -> Text? {
  var counts = Map<Text, Int>()
  for scan in chosen {
    if scan is some(used) { counts.increment(used.copy_id) }
  }

  counts.entry_list().max_by(entry => entry.value)?.key
}

fn source_of(chosen: Candidate?, main_copy_id: Text?) -> Source {
  scan = chosen else return :gap
  if some(scan.copy_id) == main_copy_id { :main(scan) } else { :substitute(scan) }
}
