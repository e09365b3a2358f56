// A check of the built server, for what a simulation can't show: real sockets, files and sizes.
// It runs in an empty folder, with the program's path in PROGRAM and its address in URL.
import exec
import json { Json }
import settings
import tasks
import unix
import web

data Login is Json { name: Text, password: Text }
data LoggedIn is Json { token: Text }
data Added is Json { id: Text }
data Edition is Json { id: Text, leaves: List<Text> }
data Download { file_name: Text }
data Side { leaf: Text, side: Text, scan: Download? }

data Reading is Json {
  switches: Int,
  substitutes: Int,
  illegible: Int,
  gaps: Int,
  sides: List<Side>,
}

data Publication is Json { id: Text, improvable: Int, reading: json.RawJson }
data Rescans is Json { rescans: List<Side> }
data Scans is Json { scans: List<Side> }
data Upload { uploaded_by: Text }
data Uploads is Json { scans: List<Upload> }

const librarian = Login { name: "head", password: "a long password" }

// Starts the server, and waits until it says that it's ready.
fn start() -> exec.Child {
  program = settings.program("PROGRAM") else panic("PROGRAM isn't set")
  options = exec.Start {
    output: :pipe,
    error: :inherit,
    env: [
      exec.Variable { name: "LIBRARIAN_NAME", value: librarian.name },
      exec.Variable { name: "LIBRARIAN_PASSWORD", value: librarian.password },
    ],
    overrides: exec.any_environment(),
  }

  :started(server) = exec.start(program, options) else panic("the server didn't start")
  if Exec.stream(server, :output)?.next() is none { panic("the server didn't start") }
  server
}

fn check(holds: Bool, what: Str) {
  if not holds { panic("{what}") }
}

// The longest edition has 2,000 numbered leaves and 500 inserted ones.
fn add_longest_edition(api: web.Client) -> Edition {
  inserted = List.filled_by(500, i => "{i * 4}.1")
  numbering = json.object().put("last_leaf", 2000).put("irregular_leaves", inserted)
  fields =
    json.object().put("title", "Sutras").put("blocks", "Derge").object("numbering", numbering)
  api.post_json<Edition>("/editions", fields.finish())
}

fn picture(size: Size) -> List<u8> {
  var bytes: List<u8> = [0xff, 0xd8, 0xff, 0xe0]
  bytes.grow_to(size, 7)
  bytes
}

// `side` counts from the edition's first side.
fn upload_path(edition: Edition, copy_id: Str, side: Int, is_legible: Bool) -> Url {
  face = if side % 2 == 0 { "front" } else { "back" }
  legibility = if is_legible { "legible" } else { "illegible" }
  "/copies/{copy_id}/scans?leaf={edition.leaves[side / 2]}&side={face}&legibility={legibility}"
}

// Several readers with no account ask for each list and reading at once, and each has to get it. A
// read that works at the largest size may still fail at a smaller one, so call this as it grows.
fn read_everything(api: web.Client, edition_id: Str, copy_id: Str) {
  reader = web.Client { ..api, auth: none }
  paths: List<Url> = [
    "/editions",
    "/editions/{edition_id}",
    "/editions/{edition_id}/copies",
    "/editions/{edition_id}/reading",
    "/editions/{edition_id}/reading/page",
    "/editions/{edition_id}/publications",
    "/copies/{copy_id}/reading",
    "/copies/{copy_id}/reading/page",
    "/copies/{copy_id}/rescans",
    "/copies/{copy_id}/scans",
  ]

  for path in paths {
    _ = tasks.map_index(4, _ => reader.request(path, web.Request { max_body: 20_000_000 }).status)
  }

  // Only a librarian may ask for this one.
  _ = tasks.map_index(4, _ => api.get_json<Uploads>("/copies/{copy_id}/uploads").scans.size)
}

// Publishes a copy as often as its edition allows, and returns the last publication.
fn publish_twenty(api: web.Client, copy_id: Str) -> Publication {
  fields = json.object().put("title", "ཀ".repeat(500)).put("copy_id", copy_id).finish()
  request = web.Request {
    method: "POST",
    body: :bytes("application/json", copy fields.bytes),
    max_body: 20_000_000,
  }

  for _ in 1..20 { _ = api.request("/publications", request) }
  last = json.decode<Publication>(api.request("/publications", request).body)
  check(api.send("/publications", request).status() == 409, "an edition took too many publications")
  last
}

// Several readers with no account open a publication at once, and each has to get all of it.
fn read_publication(api: web.Client, published: Publication) {
  reader = web.Client { ..api, auth: none }
  _ = tasks.map_index(4, _ => {
    large = web.Request { max_body: 20_000_000 }
    shown = json.decode<Publication>(reader.request("/publications/{published.id}", large).body)
    check(shown == published, "a publication changed")
    page = reader.request("/publications/{published.id}/page", large).body.utf8_lossy()
    check(page.count("<img ") == 5000, "a page lacks pictures")
  })
}

fn main() {
  url = settings.url("URL") else panic("URL isn't set")
  var api = web.Client { site: web.site(url), timeout: 120s }, server = start()
  token = api.post_json<LoggedIn>("/login", json.encode(librarian)).token
  api.auth = web.bearer_from_secret(copy token, url)

  edition = add_longest_edition(api)
  copies = List.filled_by(30, _ => {
    fields = json.object().put("edition_id", edition.id).put("name", "ཀ".repeat(500))
    api.post_json<Added>("/copies", fields.finish()).id
  })

  // The first copy has as many scans as it may, and every tenth side of it is illegible. The others
  // each have the first hundred sides, unless SCANS_PER_COPY asks for more.
  per_copy = Env.get("SCANS_PER_COPY")?.to_int() else 100
  small = picture(100)
  for at, copy_id in copies {
    _ = tasks.map_index(if at == 0 { 9_999 } else { per_copy }, 32, i => {
      api.post(
        upload_path(edition, copy_id, i % 5000, at > 0 or i % 10 > 0),
        :bytes("image/jpeg", small),
      ).status
    })

    read_everything(api, edition.id, copies[0])
  }

  largest = picture(100_000_000)
  path = upload_path(edition, copies[0], 4999, true)
  last = json.decode<Added>(api.post(path, :bytes("image/jpeg", largest)).body)
  one_more = api.send(path, web.Request { method: "POST", body: :bytes("image/jpeg", small) })
  check(one_more.status() == 409, "a copy took too many scans")

  published = publish_twenty(api, copies[0])

  // It's all really on the disk.
  _ = exec.stop(server, :kill, 0s)
  server = start()
  began = Clock.monotonic()
  reading = api.get_json<Reading>("/copies/{copies[0]}/reading")
  Console.print("a reading took {Clock.monotonic() - began}")
  filled = min(per_copy, 5000) / 10
  check(reading.sides.size == 5000 and reading.gaps == 0, "sides are missing")
  check(
    reading.substitutes == filled and reading.illegible == 500 - filled,
    "the wrong scans were chosen",
  )
  names = reading.sides.filter_map(side => side.scan?.file_name)
  check(names.size == 5000 and names.is_sorted(), "the file names don't sort in reading order")
  check(reading.switches == 2 * filled - 1, "the switches are wrong")
  check(api.get_json<Reading>("/editions/{edition.id}/reading").switches <= 1, "too many switches")
  check(
    api.get_json<Rescans>("/copies/{copies[0]}/rescans").rescans.size == 500,
    "the rescans are wrong",
  )
  check(api.get_json<Scans>("/copies/{copies[0]}/scans").scans.size == 10_000, "scans are lost")
  uploads = api.get_json<Uploads>("/copies/{copies[0]}/uploads").scans
  check(uploads.count(it => it.uploaded_by == librarian.name) == 10_000, "uploaders are lost")
  image =
    api.request("/copies/{copies[0]}/scans/{last.id}/image", web.Request { max_body: 200_000_000 })
  check(image.body == largest, "the largest image changed")

  read_publication(api, published)
  removal = api.send("/copies/{copies[0]}/scans/{last.id}", web.Request { method: "DELETE" })
  check(removal.status() == 409, "a published scan was removed")
  _ = api.request("/publications/{published.id}", web.Request { method: "DELETE" })

  // On Windows, :term is a kill.
  stopped = exec.stop(server, :term, 10s)
  check(stopped is :exited(0) or Process.system() is :windows, "the server didn't stop cleanly")
}
