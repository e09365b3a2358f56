// A check of the built server, for what a simulation can't show: real sockets, files and sizes.
// It runs in an empty folder, with the program's path in PROGRAM and its address in URL.
import exec
import json { Json }
import settings
import tasks
import unix
import web

data Login is Json { name: Text, password: Text }
data LoggedIn is Json { token: Text }
data Added is Json { id: Text }
data Edition is Json { id: Text, leaves: List<Text> }
data Download { file_name: Text }
data Side { leaf: Text, side: Text, scan: Download? }

data Reading is Json {
  switches: Int,
  substitutes: Int,
  illegible: Int,
  gaps: Int,
  sides: List<Side>,
}

data Publication is Json { id: Text, improvable: Int, reading: json.RawJson }
data Publications is Json { publications: List<Added> }
data Rescans is Json { rescans: List<Side>, clashing_scans: List<Side> }
data Scans is Json { scans: List<Side> }
data Upload { uploaded_by: Text }
data Uploads is Json { scans: List<Upload> }

const librarian = Login { name: "head", password: "a long password" }

// Starts the server, and waits until it says that it's ready.
fn start() -> exec.Child {
  program = settings.program("PROGRAM") else panic("PROGRAM isn't set")
  options = exec.Start {
    output: :pipe,
    error: :inherit,
    env: [
      exec.Variable { name: "LIBRARIAN_NAME", value: librarian.name },
      exec.Variable { name: "LIBRARIAN_PASSWORD", value: librarian.password },
    ],
    overrides: exec.any_environment(),
  }

  :started(server) = exec.start(program, options) else panic("the server didn't start")
  if Exec.stream(server, :output)?.next() is none { panic("the server didn't start") }
  server
}

fn check(holds: Bool, what: Str) {
  if not holds { panic("{what}") }
}

// The longest edition has 2,000 numbered leaves and 500 inserted ones.
fn add_longest_edition(api: web.Client) -> Edition {
  inserted = List.filled_by(500, i => "{i * 4}.1")
  numbering = json.object().put("last_leaf", 2000).put("irregular_leaves", inserted)
  fields =
    json.object().put("title", "Sutras").put("blocks", "Derge").object("numbering", numbering)
  api.post_json<Edition>("/editions", fields.finish())
}

fn add_copies(api: web.Client, edition: Edition, count: Size) -> List<Text> {
  List.filled_by(count, i => {
    name = "ཀ".repeat(499 - i) + "ཁ".repeat(1 + i)
    fields = json.object().put("edition_id", edition.id).put("name", name)
    api.post_json<Added>("/copies", fields.finish()).id
  })
}

fn picture(size: Size) -> List<u8> {
  var bytes: List<u8> = [0xff, 0xd8, 0xff, 0xe0]
  bytes.grow_to(size, 7)
  bytes
}

// `side` counts from the edition's first side.
fn upload_path(edition: Edition, copy_id: Str, side: Int, is_legible: Bool) -> Url {
  face = if side % 2 == 0 { "front" } else { "back" }
  legibility = if is_legible { "legible" } else { "illegible" }
  "/copies/{copy_id}/scans?leaf={edition.leaves[side / 2]}&side={face}&legibility={legibility}"
}

// Several readers with no account ask for each list and reading at once, and each has to get it. A
// read that works at the largest size may still fail at a smaller one, so call this as it grows.
fn read_everything(api: web.Client, edition_id: Str, copy_id: Str) {
  reader = web.Client { ..api, auth: none }
  paths: List<Url> = [
    "/editions",
    "/editions/{edition_id}",
    "/editions/{edition_id}/copies",
    "/editions/{edition_id}/reading",
    "/editions/{edition_id}/reading/page",
    "/editions/{edition_id}/publications",
    "/copies/{copy_id}/reading",
    "/copies/{copy_id}/reading/page",
    "/copies/{copy_id}/rescans",
    "/copies/{copy_id}/scans",
  ]

  for path in paths {
    _ = tasks.map_index(4, _ => reader.request(path, web.Request { max_body: 20_000_000 }).status)
  }

  // Only a librarian may ask for this one.
  _ = tasks.map_index(4, _ => api.get_json<Uploads>("/copies/{copy_id}/uploads").scans.size)
}

// Moves a scan under a key of its own and labels it as a back, and returns the status.
fn move(api: web.Client, scan_id: Str, from: Str, to: Str) -> u16? {
  fields = json.object().put("copy_id", to).put("side", "back").finish()
  request = web.Request {
    method: "PATCH",
    headers: [("idempotency-key", "{scan_id}-{from}-{to}")],
    body: :bytes("application/json", copy fields.bytes),
  }

  api.send("/copies/{from}/scans/{scan_id}", request).status()
}

// `full` has 10,000 scans, and `own` is one of its backs. It ends up with the same ones.
fn move_at_the_limit(api: web.Client, full: Str, own: Str) {
  edition = add_longest_edition(api)
  other = add_copies(api, edition, 1)[0]
  small = picture(100)
  upload = api.post(upload_path(edition, other, 0, true), :bytes("image/jpeg", small))
  stray = json.decode<Added>(upload.body).id
  check(move(api, stray, other, full) == 409, "a copy took too many scans by a move")
  left = api.get_json<Scans>("/copies/{other}/scans").scans
  check(left.size == 1 and left[0].side == "front", "a refused move changed a scan")
  image = api.request("/copies/{other}/scans/{stray}/image", web.Request {})
  check(image.body == small, "a refused move lost a picture")

  check(move(api, own, full, full) == 200, "a scan couldn't stay in a full copy")
  check(move(api, own, full, other) == 200, "a scan couldn't leave a full copy")
  check(move(api, own, other, full) == 200, "a move couldn't fill a copy")
}

// Joins all of a full copy's numbered leaves into one, so that each of their scans clashes.
fn join_every_leaf(api: web.Client, edition_id: Str, full: Str) {
  fields = `{"numbering":{"irregular_leaves":["1-2000"]}}`
  request = web.Request { method: "PATCH", body: :bytes("application/json", copy fields.bytes) }
  _ = api.request("/editions/{edition_id}", request)
  read_everything(api, edition_id, full)

  began = Clock.monotonic()
  clashing = api.get_json<Rescans>("/copies/{full}/rescans").clashing_scans
  Console.print("a list of {clashing.size} clashing scans took {Clock.monotonic() - began}")
  stored = api.get_json<Scans>("/copies/{full}/scans").scans
  check(clashing == stored.filter(scan => not scan.leaf.contains(".")), "the wrong scans clash")
}

// Every scan of eleven copies is sent to a twelfth, and moved from there. At the largest size,
// that's more than the server library would allow by default, of one copy's uploaded files and of
// one caller's idempotency keys.
fn move_many(api: web.Client, per_copy: Int) {
  edition = add_longest_edition(api)
  copies = add_copies(api, edition, 12)
  small = picture(100)
  for copy_id in copies[1..] {
    _ = tasks.map_index(per_copy, 32, i => {
      upload =
        api.post(upload_path(edition, copies[0], i % 5000, true), :bytes("image/jpeg", small))
      status = move(api, json.decode<Added>(upload.body).id, copies[0], copy_id)
      check(status == 200, "a move was refused")
    })

    check(
      api.get_json<Scans>("/copies/{copy_id}/scans").scans.size == per_copy,
      "moved scans are lost",
    )
  }

  check(
    api.get_json<Scans>("/copies/{copies[0]}/scans").scans.is_empty(),
    "moved scans stayed behind",
  )
}

// Publishes a copy as often as its edition allows, and returns the last publication.
fn publish_twenty(api: web.Client, copy_id: Str) -> Publication {
  fields = json.object().put("title", "ཀ".repeat(500)).put("copy_id", copy_id).finish()
  request = web.Request {
    method: "POST",
    body: :bytes("application/json", copy fields.bytes),
    max_body: 20_000_000,
  }

  for _ in 1..20 { _ = api.request("/publications", request) }
  last = json.decode<Publication>(api.request("/publications", request).body)
  check(api.send("/publications", request).status() == 409, "an edition took too many publications")
  last
}

// Several readers with no account open a publication at once, and each has to get all of it.
fn read_publication(api: web.Client, published: Publication) {
  reader = web.Client { ..api, auth: none }
  _ = tasks.map_index(4, _ => {
    large = web.Request { max_body: 20_000_000 }
    shown = json.decode<Publication>(reader.request("/publications/{published.id}", large).body)
    check(shown == published, "a publication changed")
    page = reader.request("/publications/{published.id}/page", large).body.utf8_lossy()
    check(page.count("<img ") == 5000, "a page lacks pictures")
  })
}

fn main() {
  url = settings.url("URL") else panic("URL isn't set")
  var api = web.Client { site: web.site(url), timeout: 120s }, server = start()
  token = api.post_json<LoggedIn>("/login", json.encode(librarian)).token
  api.auth = web.bearer_from_secret(copy token, url)

  edition = add_longest_edition(api)
  copies = add_copies(api, edition, 30)

  // The first copy has as many scans as it may, and every tenth side of it is illegible. The others
  // each have the first hundred sides, unless SCANS_PER_COPY asks for more.
  per_copy = Env.get("SCANS_PER_COPY")?.to_int() else 100
  small = picture(100)
  for at, copy_id in copies {
    _ = tasks.map_index(if at == 0 { 9_999 } else { per_copy }, 32, i => {
      api.post(
        upload_path(edition, copy_id, i % 5000, at > 0 or i % 10 > 0),
        :bytes("image/jpeg", small),
      ).status
    })

    read_everything(api, edition.id, copies[0])
  }

  largest = picture(100_000_000)
  path = upload_path(edition, copies[0], 4999, true)
  last = json.decode<Added>(api.post(path, :bytes("image/jpeg", largest)).body)
  one_more = api.send(path, web.Request { method: "POST", body: :bytes("image/jpeg", small) })
  check(one_more.status() == 409, "a copy took too many scans")

  move_at_the_limit(api, copies[0], last.id)
  published = publish_twenty(api, copies[0])

  // It's all really on the disk.
  _ = exec.stop(server, :kill, 0s)
  server = start()
  began = Clock.monotonic()
  reading = api.get_json<Reading>("/copies/{copies[0]}/reading")
  Console.print("a reading took {Clock.monotonic() - began}")
  filled = min(per_copy, 5000) / 10
  check(reading.sides.size == 5000 and reading.gaps == 0, "sides are missing")
  check(
    reading.substitutes == filled and reading.illegible == 500 - filled,
    "the wrong scans were chosen",
  )
  names = reading.sides.filter_map(side => side.scan?.file_name)
  check(names.size == 5000 and names.is_sorted(), "the file names don't sort in reading order")
  check(reading.switches == 2 * filled - 1, "the switches are wrong")
  check(api.get_json<Reading>("/editions/{edition.id}/reading").switches <= 1, "too many switches")
  check(
    api.get_json<Rescans>("/copies/{copies[0]}/rescans").rescans.size == 500,
    "the rescans are wrong",
  )
  check(api.get_json<Scans>("/copies/{copies[0]}/scans").scans.size == 10_000, "scans are lost")
  uploads = api.get_json<Uploads>("/copies/{copies[0]}/uploads").scans
  check(uploads.count(it => it.uploaded_by == librarian.name) == 10_000, "uploaders are lost")
  image =
    api.request("/copies/{copies[0]}/scans/{last.id}/image", web.Request { max_body: 200_000_000 })
  check(image.body == largest, "the largest image changed")

  read_publication(api, published)
  removal = api.send("/copies/{copies[0]}/scans/{last.id}", web.Request { method: "DELETE" })
  check(removal.status() == 409, "a published scan was removed")
  for publication in api.get_json<Publications>(
    "/editions/{edition.id}/publications"
  ).publications {
    _ = api.request("/publications/{publication.id}", web.Request { method: "DELETE" })
  }

  join_every_leaf(api, edition.id, copies[0])
  move_many(api, per_copy)

  // On Windows, :term is a kill.
  stopped = exec.stop(server, :term, 10s)
  check(stopped is :exited(0) or Process.system() is :windows, "the server didn't stop cleanly")
}
