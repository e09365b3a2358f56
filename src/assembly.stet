// Assembles a reading from the scans of an edition's copies.
import ./leaf { Legibility, Place }
import ./switching

// What a choice needs to know of a scan. `place` is its label.
pub data Candidate { copy_id: Text, scan_id: Text, place: Place, legibility: Legibility }

// A substitute is a scan from any copy but the reading's main one.
pub type Source = gap | main(Candidate) | substitute(Candidate)

pub data Entry { place: Place, source: Source }

// There's no main copy if none was asked for and nothing has been scanned.
pub data Reading { main_copy_id: Text?, entries: List<Entry> }

pub fn Source.scan(self) -> Candidate? {
  match self {
    :gap => none
    :main(scan) | :substitute(scan) => scan
  }
}

pub spec fn Candidate.shows(self, place: Place) -> Bool { place.answers_to(@place) }

// Legibility comes first, and then being from the favored copy.
pub spec fn Candidate.beats(self, other: Candidate, favored: Text?) -> Bool {
  if @legibility != other.legibility { return @legibility is :legible }
  favored == some(@copy_id) and favored != some(other.copy_id)
}

// Whether a side may be filled this way: by a scan of it that no other beats, or else by a gap.
pub spec fn may_fill(chosen: Candidate?, place: Place, scans: [Candidate], favored: Text?) -> Bool {
  if chosen is some(scan) {
    scans.has(scan)
      and scan.shows(place)
      and every rival in scans { not (rival.shows(place) and rival.beats(scan, favored)) }
  } else {
    every scan in scans { not scan.shows(place) }
  }
}

pub spec fn switches_in(chosen: [Candidate?]) -> Int {
  switching.switches(chosen.map(scan => scan?.copy_id))
}

// A substitute is never passed off as the main copy's, nor the other way around.
pub spec fn Reading.marks_substitutes(self) -> Bool {
  every entry in @entries {
    match entry.source {
      :gap => true
      :main(scan) => @main_copy_id == some(scan.copy_id)
      :substitute(scan) => @main_copy_id != some(scan.copy_id)
    }
  }
}

pub fn Reading.scans(self) -> List<Candidate?> { @entries.map(entry => entry.source.scan()) }

// Returns an entry for each of `places`. The `favored` copy gives way only to a more legible scan.
// If there's none, the main copy is whichever supplies the most sides.
pub fn assemble(places: [Place], scans: [Candidate], favored: Text?) -> Reading {
  claim result.entries.size == places.size
  claim every at, entry in result.entries {
    entry.place == places[at] and may_fill(entry.source.scan(), entry.place, scans, favored)
  }

  claim favored is none or result.main_copy_id == favored
  claim if favored is none and result.main_copy_id is some(id) {
    any scan in scans { scan.copy_id == id }
  }

  claim result.marks_substitutes()

  // No other way of filling the sides switches less often.
  claim every other: List<Candidate?> {
    if other.size == places.size
        and every at, place in places { may_fill(other[at], place, scans, favored) } {
      switches_in(result.scans()) <= switches_in(other)
    }
  }

  chosen = choose(by_side(places, scans), favored)
  main_copy_id = favored else most_used_copy(chosen)
  entries = List.filled_by(places.size, at => {
    Entry { place: places[at], source: source_of(chosen[at], main_copy_id) }
  })

  Reading { main_copy_id, entries }
}

pub fn Reading.switches(self) -> Int {
  claim result == switches_in(@scans())

  switching.count_switches(@scans().map(scan => scan?.copy_id))
}

// Returns the scans of each of `places`. A scan whose label names none of them is left out.
pub fn by_side(places: [Place], scans: [Candidate]) -> List<List<Candidate>> {
  claim result.size == places.size
  claim every at, place in places {
    every scan: Candidate {
      result[at].has(scan) == (scans.has(scan) and scan.shows(place))
    }
  }

  by_label = scans.group_by(scan => scan.place)
  places.map(place => scans_of(place, by_label))
}

fn scans_of(place: Place, by_label: Map<Place, List<Candidate>>) -> List<Candidate> {
  claim every scan: Candidate {
    result.has(scan) == any label in place.leaf.labels() {
      by_label.get(Place { leaf: label, side: place.side }) is some(scans) and scans.has(scan)
    }
  }

  var found = List<Candidate>()
  for leaf in place.leaf.labels() {
    if by_label.get(Place { leaf, side: place.side }) is some(scans) { found.extend(scans) }
  }

  found
}

spec fn is_pick(chosen: Candidate?, scans: [Candidate], favored: Text?) -> Bool {
  if chosen is some(scan) {
    scans.has(scan) and every rival in scans { not rival.beats(scan, favored) }
  } else {
    scans.size == 0
  }
}

// Picks one of each side's scans, or none for a side that has none.
fn choose(sides: [List<Candidate>], favored: Text?) -> List<Candidate?> {
  claim result.size == sides.size
  claim every at, scans in sides { is_pick(result[at], scans, favored) }
  claim every other: List<Candidate?> {
    if other.size == sides.size
        and every at, scans in sides { is_pick(other[at], scans, favored) } {
      switches_in(result) <= switches_in(other)
    }
  }

  shortlists = sides.map(scans => shortlist(scans, favored))
  copy_ids = switching.fewest_switches(shortlists.map(scans => copies_in(scans)))
  List.filled_by(sides.size, at => newest_from(shortlists[at], copy_ids[at]))
}

// Returns the scans of one side that are equally good, so that only switches decide between them.
fn shortlist(scans: [Candidate], favored: Text?) -> List<Candidate> {
  claim result.is_empty() == scans.is_empty()
  claim every scan: Candidate { result.has(scan) == is_pick(some(scan), scans, favored) }

  best = scans.map(scan => merit(scan, favored)).max()
  scans.filter(scan => some(merit(scan, favored)) == best)
}

table merit_of(legibility: Legibility, is_favored: Bool) -> Int {
  :legible   | true  => 3
  :legible   | false => 2
  :illegible | true  => 1
  :illegible | false => 0
}

fn merit(scan: Candidate, favored: Text?) -> Int {
  merit_of(scan.legibility, favored == some(scan.copy_id))
}

fn copies_in(scans: [Candidate]) -> List<Text> {
  claim result.is_empty() == scans.is_empty()
  claim every id: Text {
    result.has(id) == any scan in scans { scan.copy_id == id }
  }

  var ids = List<Text>()
  for scan in scans { ids.push_unique(scan.copy_id) }
  ids
}

// Ids sort in the order that they were made, so a rescan takes the place of the earlier scan.
fn newest_from(scans: [Candidate], copy_id: Text?) -> Candidate? {
  claim if result is some(scan) { scans.has(scan) and some(scan.copy_id) == copy_id }
  claim if result is none {
    every scan in scans { some(scan.copy_id) != copy_id }
  }

  scans.filter(scan => some(scan.copy_id) == copy_id).max_by(scan => scan.scan_id)
}

fn most_used_copy(chosen: [Candidate?]) -> Text? {
  claim if result is some(id) {
    any scan in chosen { scan?.copy_id == some(id) }
  }

  var counts = Map<Text, Int>()
  for scan in chosen {
    if scan is some(used) { counts.increment(used.copy_id) }
  }

  counts.entry_list().max_by(entry => entry.value)?.key
}

fn source_of(chosen: Candidate?, main_copy_id: Text?) -> Source {
  scan = chosen else return :gap
  if some(scan.copy_id) == main_copy_id { :main(scan) } else { :substitute(scan) }
}
