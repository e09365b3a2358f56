// The routes for uploading, correcting and downloading scans.
import error
import json { Json }
import server/attachments
import server/http { Anyone, Created, Reply, Request, Response }
import server/rules
import server/saved_state { Tx }
import server/verbs { Verbs }
import ./access { Volunteer }
import ./holds
import ./leaf { Leaf, Legibility, Place, Side }
import ./numbering { Numbering }
import ./state { database, ImageFormat, Scan, State }

const max_image_bytes = 100_000_000

pub fn add_routes(edit router: http.Router<Text>) {
  router.read("GET /copies/:id/scans", list)
  router.stream("GET /copies/:id/scans/:scan_id/image", download)
  router.write("PATCH /copies/:id/scans/:scan_id", correct)
  router.write("DELETE /copies/:id/scans/:scan_id", delete)
  router.with(http.Options { max_body: max_image_bytes, stream_body: true }, group => {
    group.write_stream("POST /copies/:id/scans", upload)
  })
}

data Label is http.Query { leaf: Leaf, side: Side, legibility: Legibility }

data Correction is Json { copy_id: Text, leaf: Leaf, side: Side, legibility: Legibility }

pub data ScanView is Json {
  id: Text,
  leaf: Leaf,
  side: Side,
  legibility: Legibility,
  is_placed: Bool,
  url: Text,
}

data ScanList is Json { scans: List<ScanView> }

pub fn image_url(copy_id: Str, scan_id: Str) -> Text { "/copies/{copy_id}/scans/{scan_id}/image" }

// Fails with 404 if there's no such copy.
pub fn numbering_of(state: State, copy_id: Str) -> Numbering {
  state.edition_of(error.found(state.copies.get(copy_id))).numbering
}

spec fn ScanView.describes(self, copy_id: Str, scan: Scan, numbering: Numbering) -> Bool {
  @leaf == scan.place.leaf
    and @side == scan.place.side
    and @legibility == scan.legibility
    and @url == "/copies/{copy_id}/scans/{@id}/image"
    and if numbering.is_sound() { @is_placed == numbering.expects(scan.place) }
}

fn view(copy_id: Str, id: Str, scan: Scan, numbering: Numbering) -> ScanView {
  claim result.id == id and result.describes(copy_id, scan, numbering)

  ScanView {
    id,
    leaf: scan.place.leaf,
    side: scan.place.side,
    legibility: scan.legibility,
    is_placed: numbering.has_leaf(scan.place.leaf),
    url: image_url(copy_id, id),
  }
}

// Whether each of these is one of the copy's scans, and is described as it's stored.
pub spec fn are_as_stored(views: [ScanView], state: State, copy_id: Str) -> Bool {
  if state.numbering_at(copy_id) is some(numbering) {
    every listed in views {
      state.scans.row((copy_id, listed.id)) is some(scan)
        and listed.describes(copy_id, scan, numbering)
    }
  }
}

// Whether these leave out none of the copy's scans.
pub spec fn are_complete(views: [ScanView], state: State, copy_id: Str) -> Bool {
  every id: Text {
    if state.scans.row((copy_id, id)) is not none {
      any listed in views { listed.id == id }
    }
  }
}

// Returns a copy's scans, oldest first.
pub fn views_of(state: State, copy_id: Str) -> List<ScanView> {
  claim succeeds == (state.copies.row(copy_id) is not none)
  claim if succeeds { are_as_stored(result, state, copy_id) }
  claim if succeeds { are_complete(result, state, copy_id) }

  numbering = numbering_of(state, copy_id)
  rows = state.scans.all().under(copy_id).to_list()
  rows.map((((_, id), scan)) => view(copy_id, id, scan, numbering))
}

fn list(_: Anyone, request: Request, id: Str) -> ScanList {
  database.read(request, state => ScanList { scans: views_of(state, id) })
}

// A leaf that the numbering lacks is accepted, since it's often the volunteer who finds it.
fn upload(volunteer: Volunteer, edit out: http.Stream, request: Request, id: Str, label: Label) {
  attachments.receive_only(
    [:jpeg, :png, :webp],
    request,
    rules.caller(volunteer.caller),
    database.upload_folder(),
    max_image_bytes,
    edit out,
    database,
    (state, _) => {
      _ = error.found(state.copies.get(id))
      id  // The file counts as this copy's.
    },
    (state, tx, image, file_type) => {
      access.check_role(tx, :volunteer)
      numbering = numbering_of(state, id)
      scan_id = tx.new_id()
      scan = Scan {
        place: Place { leaf: label.leaf, side: label.side },
        legibility: label.legibility,
        volunteer_id: tx.user_id,
        image,
        format: format_of(file_type),
      }

      state.scans.insert((id, scan_id), scan)
      Created(view(id, scan_id, scan, numbering)).respond()
    },
  )
}

fn format_of(file_type: attachments.FileType) -> ImageFormat {
  match file_type {
    :jpeg => :jpeg
    :png => :png
    :webp => :webp
    :gif | :pdf => panic("an upload of this type is refused")
  }
}

type FileName = Text
  where it.size <= 255 and it.bytes.all(byte => byte is 'a'..='z' | '0'..='9' | '.' | '-' | '_'),
    "must be a file name from a reading"

// A scan's name depends on the reading that it's in, so a reading's links say which to give it.
data SaveAs is http.Query { file_name: FileName? }

fn download(
  _: Anyone,
  edit out: http.Stream,
  request: Request,
  id: Str,
  scan_id: Str,
  save_as: SaveAs,
) {
  scan = stored_scan(request, id, scan_id)
  ending = ".{scan.format.extension}"
  name: Text = save_as.file_name else "{scan.place.leaf}-{scan.place.side.name}-copy-{id}{ending}"

  // Anyone can write a link, and none may have a browser save an upload as a page or a program.
  if not name.ends_with(ending) {
    fail error.bad_request("file_name must have the picture's extension")
  }

  attachments.send(
    request,
    database.upload_folder(),
    scan.image,
    scan.format.media_type,
    name,
    edit out,
  ) catch e {
    // Its file goes when a scan is removed, which may have just happened. That's a 404.
    _ = stored_scan(request, id, scan_id)
    fail e
  }
}

fn stored_scan(request: Request, copy_id: Str, id: Str) -> Scan {
  database.read(request, state => error.found(state.scans.get((copy_id, id))))
}

fn scan_to_change(state: State, tx: Tx, copy_id: Str, id: Str) -> Scan {
  scan = error.found(state.scans.get((copy_id, id)))
  if not access.may_change_scan(tx, scan.volunteer_id) {
    fail error.forbidden("this is another volunteer's scan")
  }

  scan
}

fn correct(
  volunteer: Volunteer,
  request: Request,
  id: Str,
  scan_id: Str,
  patch: http.Patch<Correction>,
) -> Response {
  database.write(request, volunteer.caller, (state, tx) => {
    Scan { place, legibility, .. } = scan_to_change(state, tx, id, scan_id)
    earlier = Correction { copy_id: id, leaf: place.leaf, side: place.side, legibility }
    wanted = patch.applied_to(earlier)
    _ = error.check_field("copy_id", state.copies.get(wanted.copy_id), "isn't a copy")
    if wanted != earlier { holds.check_scan_is_free(state, id, scan_id) }
    http.json_of(200, refile(edit state, id, scan_id, wanted))
  })
}

// Gives a scan its label and its copy, and returns it as that copy lists it. It keeps its id, and
// so its age.
fn refile(edit state: State, copy_id: Str, id: Str, wanted: Correction) -> ScanView {
  claim if succeeds {
    (old state).scans.row((copy_id, id)) is some(was)
      and state.scans.row((wanted.copy_id, id)) is some(now)
      and now == Scan {
        ..was,
        place: Place { leaf: wanted.leaf, side: wanted.side },
        legibility: wanted.legibility,
      }
      and state.numbering_at(wanted.copy_id) is some(numbering)
      and result.id == id
      and result.describes(wanted.copy_id, now, numbering)
  }

  // It leaves nothing behind, and no other scan comes, goes or changes.
  claim if succeeds {
    every key: (Text, Text) {
      if key != (wanted.copy_id, id) {
        state.scans.row(key)
          == (if key == (copy_id, id) { none } else { (old state).scans.row(key) })
      }
    }
  }

  numbering = numbering_of(state, wanted.copy_id)
  var scan = error.found(state.scans.get((copy_id, id)))
  scan.place = Place { leaf: wanted.leaf, side: wanted.side }
  scan.legibility = wanted.legibility
  state.scans.remove((copy_id, id))
  state.scans.insert((wanted.copy_id, id), scan)
  view(wanted.copy_id, id, scan, numbering)
}

fn delete(volunteer: Volunteer, request: Request, id: Str, scan_id: Str) -> Response {
  database.write(request, volunteer.caller, (state, tx) => {
    _ = scan_to_change(state, tx, id, scan_id)
    holds.check_scan_is_free(state, id, scan_id)
    state.scans.remove((id, scan_id))
    http.empty(204)
  })
}
