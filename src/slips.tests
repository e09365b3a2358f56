// The story of five slips that the library catches. Each part follows on from the one before, on
// the same server.
import json
import server/scenarios { Reply, TestClient, anonymous, day, start, wait }
import ./main
import ./scenes {
  add_copy, add_edition, appoint, log_in, new_member, picture, post_copy, post_edition,
  post_publication, roles, start_with_head,
}

// `scans` has the id of each of Temple's scans, which are named from A on.
data Story {
  pema: TestClient,
  ann: TestClient,
  diamond_sutra: Text,
  temple: Text,
  scans: Map<Text, Text> = Map(),
}

fn Story.upload(
  edit self,
  by: TestClient,
  name: Str,
  leaf: Str,
  side: Str,
  legibility: Str = "legible",
) {
  path = "/copies/{@temple}/scans?leaf={leaf}&side={side}&legibility={legibility}"
  added = by.call_with_bytes("POST", path, picture(name))
  expect added.status() == 201
  expect @scans.get_or_insert(name, added.text_at("id")) == added.text_at("id")
}

fn Story.path(self, name: Str) -> Text {
  "/copies/{@temple}/scans/{@scans.get(name) else panic("it was uploaded")}"
}

// Returns the names of the scans in one of the lists beside Temple's rescans, as in "A B".
fn Story.listed(self, list: Str) -> Text {
  reply = anonymous().get("/copies/{@temple}/rescans")
  names = List.filled_by(reply.int_at("{list}.size"), at => {
    anonymous().get(reply.text_at("{list}.{at}.url")).bytes()[4..].utf8_lossy()
  })

  names.join(" ")
}

fn Story.is_read_at(self, at: Int, name: Str) -> Bool {
  url = anonymous().get("/copies/{@temple}/reading").text_at("sides.{at}.scan.url")
  anonymous().get(url).bytes() == picture(name)
}

// Returns the edition's id.
fn record_second_leaf(pema: TestClient) -> Text {
  refused = post_edition(pema, "Derge", 3, irregular: ["2"])
  expect refused.status() == 400 and refused.text_at("error") == "bad_numbering"
  expect refused.text_at("message").contains("2.1")
  expect pema.get("/editions").int_at("editions.size") == 0

  added = post_edition(pema, "Derge", 3, irregular: ["2.1"])
  expect added.status() == 201 and added.json_at("leaves") == `["1","2","2.1","3"]`
  path = "/editions/{added.text_at("id")}"
  corrected = pema.patch(path, `{"numbering":{"irregular_leaves":["2.1","3"]}}`)
  expect corrected.status() == 400 and corrected.text_at("message").contains("3.1")
  expect pema.get(path).body == added.body
  added.text_at("id")
}

fn Story.join_scanned_leaves(edit self) {
  @upload(@ann, "A", "2", "front")
  @upload(@ann, "B", "3", "front", "illegible")
  @upload(@ann, "C", "2", "back")
  expect @listed("clashing_scans") == ""

  joining = `{"numbering":{"irregular_leaves":["2-3"]}}`
  expect @pema.patch("/editions/{@diamond_sutra}", joining).status() == 200
  expect @listed("clashing_scans") == "A B" and @listed("unplaced_scans") == ""
  expect @is_read_at(2, "A") and @is_read_at(3, "C")
}

fn Story.settle_clashes(edit self) {
  @upload(@ann, "D", "2-3", "back")
  @upload(@ann, "E", "2", "back")
  expect @listed("clashing_scans") == "A B"
  @upload(@ann, "F", "3", "back")
  expect @listed("clashing_scans") == "A B C E F"

  expect @ann.patch(@path("B"), `{"leaf":"2-3"}`).status() == 200
  expect @ann.delete(@path("F")).status() == 204
  expect @listed("clashing_scans") == ""
}

// Returns the publication's id.
fn Story.send_keyed_requests(edit self) -> Text {
  @upload(@ann.with_header("idempotency-key", "a"), "G", "1", "front")
  if not @scans.has("H") { @upload(@ann, "H", "1", "front") }
  publisher = @pema.with_header("idempotency-key", "b")
  published = post_publication(publisher, "Winter retreat", "copy_id", @temple)
  expect published.status() == 201
  published.text_at("id")
}

// Returns the publication's id.
fn Story.repeat_late(edit self) -> Text {
  id = @send_keyed_requests()
  wait(25h)
  expect @send_keyed_requests() == id
  wait(day * 29 - 25h)
  start([])
  expect @send_keyed_requests() == id

  expect @pema.get("/copies/{@temple}/scans").int_at("scans.size") == 7 and @is_read_at(0, "H")
  expect @pema.get("/editions/{@diamond_sutra}/publications").int_at("publications.size") == 1
  id
}

fn Story.name_copies(self, heart_sutra: Str) {
  names = [" ", "\u{200b}", "--", "Temple", " Temple ", "རི་ཁྲོད", "2"]
  added = names.map(name => post_copy(@pema, @diamond_sutra, name))
  expect added.map(reply => reply.status()) == [400, 400, 400, 409, 409, 201, 201]
  expect @pema.patch("/copies/{added[6].text_at("id")}", `{"name":"Temple"}`).status() == 409

  other = post_copy(@pema, heart_sutra, "Temple")
  expect other.status() == 201
  path = "/copies/{other.text_at("id")}"
  expect @pema.patch(path, json.object().put("edition_id", @diamond_sutra).finish()).status() == 409
  expect @pema.get(path).body == other.body
  renamed = json.object().put("edition_id", @diamond_sutra).put("name", "Gift")
  expect @pema.patch(path, renamed.finish()).status() == 200
  expect @pema.patch(path, `{"name":"Gift"}`).status() == 200
}

fn Story.replace_head(self, publication: Str) {
  start_with_head("tashi", "tashi password")
  tashi = log_in("tashi")
  expect roles(tashi) == "ann volunteer, bob librarian, tashi head_librarian"
  for pema in [@pema, log_in("pema")] {
    expect pema.delete(@path("C")).status() == 403
    expect pema.delete("/publications/{publication}").status() == 403
  }

  expect appoint(tashi, "pema", "librarian").status() == 204
  expect @pema.delete(@path("C")).status() == 204
}

test "five slips are noticed" with scenarios {
  settings = ["LIBRARIAN_NAME=pema", "LIBRARIAN_PASSWORD=pema password"]
  scenarios.run(main.main, settings: settings, () => {
    pema = log_in("pema")
    (_, ann) = (new_member(pema, "bob", "librarian"), new_member(pema, "ann", "volunteer"))
    heart_sutra = record_second_leaf(pema)
    diamond_sutra = add_edition(pema, "Derge", 3, title: "Diamond Sutra")
    var story = Story { pema, ann, diamond_sutra, temple: add_copy(pema, diamond_sutra, "Temple") }
    story.join_scanned_leaves()
    story.settle_clashes()
    publication = story.repeat_late()
    story.name_copies(heart_sutra)
    story.replace_head(publication)
  })
}
