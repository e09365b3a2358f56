// The list of sides that volunteers still have to photograph, and of scans that need another look.
import error
import json { Json }
import server/http { Anyone, Request }
import server/verbs { Verbs }
import ./assembly { Candidate }
import ./leaf { Leaf, Place, Side }
import ./scans { ScanView }
import ./state { database, State }

pub fn add_routes(edit router: http.Router<Text>) { router.read("GET /copies/:id/rescans", list) }

type Reason = missing | illegible

// It's urgent if no copy has a legible scan, since readers are then without that side.
data Rescan { leaf: Leaf, side: Side, reason: Reason, is_urgent: Bool }

// A side that seems to be missing may be among the scans whose labels match no leaf. Scans that
// clash may be of two leaves that were joined by mistake, which only a person can tell.
data RescanList is Json {
  rescans: List<Rescan>,
  unplaced_scans: List<ScanView>,
  clashing_scans: List<ScanView>,
}

fn list(_: Anyone, request: Request, id: Str) -> RescanList {
  database.read(request, state => rescan_list(state, id))
}

spec fn Rescan.place(self) -> Place { Place { leaf: @leaf, side: @side } }

// Whether no legible scan of this side is stored for the copy.
spec fn lacks(state: State, copy_id: Str, place: Place) -> Bool {
  every scan: Candidate {
    not (scan.copy_id == copy_id
      and state.stores_scan(scan)
      and scan.shows(place)
      and scan.legibility is :legible)
  }
}

fn rescan_list(state: State, id: Str) -> RescanList {
  claim succeeds == (state.copies.row(id) is not none)

  // It has the sides that the copy lacks and no others, once each and in reading order.
  claim if succeeds and state.numbering_at(id) is some(numbering) {
    result.rescans.map(listed => listed.place())
      == numbering.places().filter(place => lacks(state, id, place))
  }

  // A side is missing if the copy has no scan of it, and urgent if no copy from the same blocks has
  // a legible one.
  claim if succeeds and state.copies.row(id) is some(printing) {
    every listed in result.rescans {
      (listed.reason is :illegible) == (any scan: Candidate {
        scan.copy_id == id and state.stores_scan(scan) and scan.shows(listed.place())
      })
        and listed.is_urgent == every scan: Candidate {
          not (state.stores_edition_scan(printing.edition_id, scan)
            and scan.shows(listed.place())
            and scan.legibility is :legible)
        }
    }
  }

  claim if succeeds { are_the_unplaced(result.unplaced_scans, state, id) }
  claim if succeeds { are_the_clashing(result.clashing_scans, state, id) }

  printing = error.found(state.copies.get(id))
  places = state.edition_of(printing).numbering.places()
  found = state.candidates(printing.edition_id)
  prove every place in places { is_wanted(id, place, found) == lacks(state, id, place) }
  views = scans.views_of(state, id)
  RescanList {
    rescans: rescans_for(id, places, found),
    unplaced_scans: unplaced(views),
    clashing_scans: clashing(views, state, id),
  }
}

// ## The sides to photograph

// Whether the copy has no legible scan of this side.
spec fn is_wanted(copy_id: Str, place: Place, found: [Candidate]) -> Bool {
  every scan in found {
    not (scan.copy_id == copy_id and scan.shows(place) and scan.legibility is :legible)
  }
}

spec fn Rescan.is_explained_by(self, copy_id: Str, found: [Candidate]) -> Bool {
  (@reason is :illegible)
      == (any scan in found { scan.copy_id == copy_id and scan.shows(@place()) })
    and @is_urgent
      == every scan in found { not (scan.shows(@place()) and scan.legibility is :legible) }
}

fn rescans_for(copy_id: Str, places: [Place], found: [Candidate]) -> List<Rescan> {
  claim result.map(listed => listed.place())
    == places.filter(place => is_wanted(copy_id, place, found))
  claim every listed in result { listed.is_explained_by(copy_id, found) }

  sides = assembly.by_side(places, found)
  var rescans = List<Rescan>()
  for at, place in places {
    needed = rescan(copy_id, place, sides[at])
    prove (needed is not none) == is_wanted(copy_id, place, found)
    prove if needed is some(listed) { listed.is_explained_by(copy_id, found) }
    if needed is some(listed) { rescans.push(listed) }
  }

  rescans
}

// Takes every copy's scans of one side. Returns none if this copy's is good.
fn rescan(copy_id: Str, place: Place, found: [Candidate]) -> Rescan? {
  own = found.filter(scan => scan.copy_id == copy_id)
  if own.any(scan => scan.legibility is :legible) { return none }
  Rescan {
    leaf: place.leaf,
    side: place.side,
    reason: if own.is_empty() { :missing } else { :illegible },
    is_urgent: found.all(scan => scan.legibility is :illegible),
  }
}

// ## The scans that need another look

// Whether these are just the copy's scans that no reading has a side for, each as it's stored.
spec fn are_the_unplaced(views: [ScanView], state: State, copy_id: Str) -> Bool {
  scans.are_as_stored(views, state, copy_id)
    and if state.numbering_at(copy_id) is some(numbering) and numbering.is_sound() {
      every id: Text {
        (any listed in views { listed.id == id })
          == (state.scans.row((copy_id, id)) is some(scan) and not numbering.expects(scan.place))
      }
    }
}

// Whether these are just the copy's scans that clash with another of its own, each as it's stored.
spec fn are_the_clashing(views: [ScanView], state: State, copy_id: Str) -> Bool {
  scans.are_as_stored(views, state, copy_id)
    and if state.numbering_at(copy_id) is some(numbering) {
      every id: Text {
        (any listed in views { listed.id == id })
          == (state.scans.row((copy_id, id)) is some(scan) and any other_id: Text {
            state.scans.row((copy_id, other_id)) is some(other)
              and numbering.clash(scan.place, other.place)
          })
      }
    }
}

// This and `clashing` choose among `views`, which are all of the copy's scans, and keep their
// order.
fn unplaced(views: [ScanView]) -> List<ScanView> { views.filter(scan => not scan.is_placed) }

fn clashing(views: [ScanView], state: State, copy_id: Str) -> List<ScanView> {
  proved require scans.are_as_stored(views, state, copy_id)
  proved require scans.are_complete(views, state, copy_id)
  claim succeeds == (state.copies.row(copy_id) is not none)
  claim if succeeds { are_the_clashing(result, state, copy_id) }

  numbering = scans.numbering_of(state, copy_id)
  labels = labels_in(views)
  prove every label: Place {
    labels.has(label) == any id: Text { state.scans.row((copy_id, id))?.place == some(label) }
  }

  found = numbering.clashing(labels)
  views.filter(scan => found.has(label_of(scan)))
}

fn labels_in(views: [ScanView]) -> Set<Place> {
  claim every label: Place {
    result.has(label) == any scan in views { label_of(scan) == label }
  }

  Set.of(views.map(scan => label_of(scan)))
}

fn label_of(scan: ScanView) -> Place { Place { leaf: scan.leaf, side: scan.side } }
