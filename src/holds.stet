// A publication holds its edition's leaves, its copies and its scans in place. Each check here
// fails with 409 if one holds that row.
import error
import ./state { State }

pub fn check_scan_is_free(state: State, copy_id: Str, scan_id: Str) {
  refuse_for(state.publications.all_with_key(it => it.scan, (copy_id, scan_id)).keys())
}

pub fn check_copy_is_free(state: State, id: Str) {
  refuse_for(state.publications.all_with_key(it => it.printing, id).keys())
}

pub fn check_edition_is_free(state: State, id: Str) {
  refuse_for(state.publications.all_with_key(it => it.edition, id).keys())
}

fn refuse_for(publication_ids: [Text]) {
  id = publication_ids.first() else return

  // The server made this id and anyone can list it, so it's safe in a reply and in the log.
  reason = error.any_text("publication {id} relies on this, and has to be withdrawn first")
  fail error.conflict(reason, code: "published")
}
