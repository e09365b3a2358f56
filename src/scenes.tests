// Steps for the tests that run the real server on a simulated network, disk and clock.
import json
import server/scenarios { Reply, TestClient, anonymous, as_user, start }
import ./main

pub fn with_server(scene: fn()) {
  settings = ["LIBRARIAN_NAME=head", "LIBRARIAN_PASSWORD=head password"]
  scenarios.run(main.main, settings: settings, scene)
}

pub fn start_with_head(name: Str, password: Str) {
  start(["LIBRARIAN_NAME={name}", "LIBRARIAN_PASSWORD={password}"])
}

fn enter(route: Str, name: Str) -> TestClient {
  as_user(name).with_login(anonymous().post(route, "name={name}&password={name}+password", :form))
}

pub fn sign_up(name: Str) -> TestClient { enter("/join", name) }

pub fn log_in(name: Str) -> TestClient { enter("/login", name) }

pub fn post_login(name: Str, password: Str) -> Reply {
  anonymous().post("/login", json.object().put("name", name).put("password", password).finish())
}

pub fn post_password(member: TestClient, old_password: Str, new_password: Str) -> Reply {
  fields = json.object().put("old_password", old_password).put("new_password", new_password)
  member.post("/password", fields.finish())
}

pub fn appoint(by: TestClient, name: Str, role: Str) -> Reply {
  by.put("/roles", json.object().put("name", name).put("role", role).finish())
}

data Holder { name: Text, role: Text }
data Holders is json.Json { members: List<Holder> }

// Returns the list of roles as "ann volunteer, bob librarian". It fails if there's any other field.
pub fn roles(librarian: TestClient) -> Text {
  listed = json.decode_strict<Holders>(librarian.get("/roles").body)
  listed.members.map(it => "{it.name} {it.role}").join(", ")
}

// Signs someone up, and has the head librarian give them a role.
pub fn new_member(head: TestClient, name: Str, role: Str) -> TestClient {
  member = sign_up(name)
  expect appoint(head, name, role).status() == 204
  member
}

pub fn post_edition(
  librarian: TestClient,
  blocks: Str,
  last_leaf: Int,
  irregular: List<Text> = [],
  title: Str = "Heart Sutra",
) -> Reply {
  var numbering = json.object().put("last_leaf", last_leaf)
  if not irregular.is_empty() { numbering = numbering.put("irregular_leaves", irregular) }
  fields = json.object().put("title", title).put("blocks", blocks).object("numbering", numbering)
  librarian.post("/editions", fields.finish())
}

// Returns the new edition's id.
pub fn add_edition(
  librarian: TestClient,
  blocks: Str,
  last_leaf: Int,
  irregular: List<Text> = [],
  title: Str = "Heart Sutra",
) -> Text {
  post_edition(librarian, blocks, last_leaf, irregular, title).text_at("id")
}

pub fn post_copy(librarian: TestClient, edition: Str, name: Str) -> Reply {
  librarian.post("/copies", json.object().put("edition_id", edition).put("name", name).finish())
}

pub fn add_copy(librarian: TestClient, edition: Str, name: Str) -> Text {
  post_copy(librarian, edition, name).text_at("id")
}

// Returns bytes that begin as a JPEG does.
pub fn picture(contents: Str) -> List<u8> {
  var bytes: List<u8> = [0xff, 0xd8, 0xff, 0xe0]
  bytes.extend(contents)
  bytes
}

// Takes a label such as "12 front legible". Unless it's given a picture, it sends one that has the
// copy's id and the label in it.
pub fn post_scan(
  volunteer: TestClient,
  copy_id: Str,
  label: Str,
  image: List<u8>? = none,
) -> Reply {
  [leaf, side, legibility] = label.words().list() else panic("a label has three words")
  path = "/copies/{copy_id}/scans?leaf={leaf}&side={side}&legibility={legibility}"
  volunteer.call_with_bytes("POST", path, image else picture("{copy_id} {label}"))
}

// The address at which a scan is corrected or removed.
pub fn scan_path(copy_id: Str, id: Str) -> Text { "/copies/{copy_id}/scans/{id}" }

// A scan as it was accepted. `url` downloads it, and `image` is the picture that was sent.
pub data Uploaded { id: Text, path: Text, url: Text, image: List<u8> }

pub fn add_scan(
  volunteer: TestClient,
  copy_id: Str,
  label: Str,
  image: List<u8>? = none,
) -> Uploaded {
  sent = image else picture("{copy_id} {label}")
  added = post_scan(volunteer, copy_id, label, sent)
  expect added.status() == 201
  id = added.text_at("id")
  Uploaded { id, path: scan_path(copy_id, id), url: added.text_at("url"), image: sent }
}

pub fn move_scan(by: TestClient, path: Str, copy_id: Str) -> Reply {
  by.patch(path, json.object().put("copy_id", copy_id).finish())
}

// The name that a browser gives a download, even if the link to it suggests another.
pub fn saved_name(download: Reply) -> Text {
  download.header("content-disposition").split('"').get(1) else panic("it has no file name")
}

// `source` is "copy_id" or "edition_id".
pub fn post_publication(librarian: TestClient, title: Str, source: Str, id: Str) -> Reply {
  librarian.post("/publications", json.object().put("title", title).put(source, id).finish())
}

// Publishes a copy's reading, and returns the publication's id.
pub fn publish_copy(librarian: TestClient, copy_id: Str) -> Text {
  post_publication(librarian, "Winter retreat", "copy_id", copy_id).text_at("id")
}

// Returns a line for each item of a list in a reply, such as "1 front" for the fields "leaf" and
// "side". A name with dots reaches into an object, and a field that an item lacks is left out.
pub fn columns(reply: Reply, list: Str, fields: [Str]) -> List<Text> {
  items = json.parse(reply.json_at(list))
  items.root().items().map(item => fields.filter_map(field => cell(item, field)).join(" "))
}

fn cell(item: json.Node, field: Str) -> Text? {
  (name, rest) = field.cut('.')
  value = try item.get(name)
  if rest is some(inner) { return cell(value, inner) }
  if value.as_text() is some(text) { text } else { value.json() }
}
