// The route that says who sent each scan. No other reply may, since anyone can read the others.
import format
import json { Json }
import server/http { Request }
import server/members { Members }
import server/verbs { Verbs }
import ./access { Librarian }
import ./scans { ScanView }
import ./state { database, State }

pub fn add_routes(edit router: http.Router<Text>) {
  claim before http.Router.adds(_, route, _) { route.entry is :staff }

  router.read("GET /copies/:id/uploads", list)
}

data UploadView is Json { scan: format.Flat<ScanView>, uploaded_by: Text }
data UploadList is Json { scans: List<UploadView> }

fn uploads_of(state: State, everyone: Members, copy_id: Str) -> List<UploadView> {
  scans.views_of(state, copy_id).map(view => {
    scan = state.scans.get((copy_id, view.id)) else panic("a listed scan is stored")
    uploader = everyone.get(scan.volunteer_id) else panic("no account is ever removed")
    UploadView { scan: format.Flat(view), uploaded_by: uploader.name }
  })
}

fn list(_: Librarian, request: Request, id: Str) -> UploadList {
  // The accounts are read second, so that they include whoever sent the newest scan.
  state = database.state()
  everyone = database.members()
  request.compute(() => UploadList { scans: uploads_of(state, everyone, id) })
}
