// The list of sides that volunteers still have to photograph.
import error
import json { Json }
import server/http { Anyone, Request }
import server/verbs { Verbs }
import ./assembly { Candidate }
import ./leaf { Leaf, Place, Side }
import ./scans { ScanView }
import ./state { database }

pub fn add_routes(edit router: http.Router<Text>) { router.read("GET /copies/:id/rescans", list) }

type Reason = missing | illegible

// It's urgent if no copy has a legible scan, since readers are then without that side.
data Rescan { leaf: Leaf, side: Side, reason: Reason, is_urgent: Bool }

// A side that seems to be missing may be among the scans whose labels match no leaf.
data RescanList is Json { rescans: List<Rescan>, unplaced_scans: List<ScanView> }

fn list(_: Anyone, request: Request, id: Str) -> RescanList {
  database.read(request, state => {
    printing = error.found(state.copies.get(id))
    places = state.edition_of(printing).numbering.places()
    RescanList {
      rescans: rescans_for(id, places, state.candidates(printing.edition_id)),
      unplaced_scans: scans.views_of(state, id).filter(scan => not scan.is_placed),
    }
  })
}

spec fn lists(rescans: [Rescan], place: Place) -> Bool {
  any listed in rescans { listed.leaf == place.leaf and listed.side == place.side }
}

// Whether the copy has no legible scan of this side.
spec fn is_wanted(copy_id: Str, place: Place, found: [Candidate]) -> Bool {
  every scan in found {
    not (scan.copy_id == copy_id and scan.shows(place) and scan.legibility is :legible)
  }
}

fn rescans_for(copy_id: Str, places: [Place], found: [Candidate]) -> List<Rescan> {
  claim every place: Place {
    lists(result, place) == (places.has(place) and is_wanted(copy_id, place, found))
  }

  sides = assembly.by_side(places, found)
  var rescans = List<Rescan>()
  for at, place in places {
    needed = rescan(copy_id, place, sides[at])
    prove (needed is not none) == is_wanted(copy_id, place, found)
    if needed is some(listed) { rescans.push(listed) }
  }

  rescans
}

// Takes every copy's scans of one side. Returns none if this copy's is good.
fn rescan(copy_id: Str, place: Place, found: [Candidate]) -> Rescan? {
  own = found.filter(scan => scan.copy_id == copy_id)
  if own.any(scan => scan.legibility is :legible) { return none }
  Rescan {
    leaf: place.leaf,
    side: place.side,
    reason: if own.is_empty() { :missing } else { :illegible },
    is_urgent: found.all(scan => scan.legibility is :illegible),
  }
}
