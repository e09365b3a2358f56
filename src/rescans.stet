// The list of sides that volunteers still have to photograph.
import error
import json { Json }
import server/http { Anyone, Request }
import server/verbs { Verbs }
import ./assembly { Candidate }
import ./leaf { Leaf, Place, Side }
import ./scans { ScanView }
import ./state { database }

pub fn add_routes(edit router: http.Router<Text>) { router.read("GET /copies/:id/rescans", list) }

type Reason = missing | illegible

// It's urgent if no copy has a legible scan, since readers are then without that side.
data Rescan { leaf: Leaf, side: Side, reason: Reason, is_urgent: Bool }

// A side that seems to be missing may be among the scans whose labels match no leaf.
data RescanList is Json { rescans: List<Rescan>, unplaced_scans: List<ScanView> }

fn list(_: Anyone, request: Request, id: Str) -> RescanList {
  database.read(request, state => {
    printing = error.found(state.copies.get(id))
    places = state.edition_of(printing).numbering.places()
    sides = assembly.by_side(places, state.candidates(printing.edition_id))
    RescanList {
      rescans: List
        .filled_by(places.size, at => rescan(id, places[at], sides[at]))
        .filter_map(it => it),
      unplaced_scans: scans.views_of(state, id).filter(scan => not scan.is_placed),
    }
  })
}

// Takes every copy's scans of one side. Returns none if this copy's is good.
fn rescan(copy_id: Str, place: Place, found: [Candidate]) -> Rescan? {
  own = found.filter(scan => scan.copy_id == copy_id)
  if own.any(scan => scan.legibility is :legible) { return none }
  Rescan {
    leaf: place.leaf,
    side: place.side,
    reason: if own.is_empty() { :missing } else { :illegible },
    is_urgent: found.all(scan => scan.legibility is :illegible),
  }
}
