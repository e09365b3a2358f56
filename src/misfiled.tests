// The story of some scans that went to the wrong copy, and were moved. Each part follows on from
// the one before, on the same server.
import json
import server/scenarios { Reply, TestClient, anonymous, start }
import ./main
import ./scenes {
  add_copy, add_edition, columns, log_in, move_scan, new_member, picture, post_scan,
}

data Upload { id: Text, image: List<u8> }

// `scans` are named A to D, in the order that they were uploaded.
data Story {
  pema: TestClient,
  ann: TestClient,
  bob: TestClient,
  heart_sutra: Text,
  temple: Text,
  hermitage: Text,
  gift: Text,
  scans: Map<Text, Upload> = Map(),
}

fn Story.upload(edit self, name: Str, by: TestClient, copy_id: Str, side: Str) {
  id = post_scan(by, copy_id, "{side} legible").text_at("id")
  @scans[name] = Upload { id, image: picture("{copy_id} {side} legible") }
}

fn Story.scan(self, name: Str) -> Upload { @scans.get(name) else panic("it was uploaded") }

fn Story.path(self, copy_id: Str, name: Str) -> Text { "/copies/{copy_id}/scans/{@scan(name).id}" }

// The copy has to list just these scans, in order, and each has to download its own picture.
fn Story.check_list(self, copy_id: Str, names: [Str]) {
  listed = anonymous().get("/copies/{copy_id}/scans")
  expect columns(listed, "scans", ["id"]) == names.map(name => @scan(name).id)
  for at, name in names {
    expect anonymous().get(listed.text_at("scans.{at}.url")).bytes() == @scan(name).image
  }
}

fn Story.uploaders(self, copy_id: Str) -> List<Text> {
  columns(@pema.get("/copies/{copy_id}/uploads"), "scans", ["uploaded_by"])
}

fn label_of(scan: Reply) -> Text {
  expect scan.status() == 200
  placement = if scan.json_at("is_placed") == "true" { "placed" } else { "unplaced" }
  "{scan.text_at("leaf")} {scan.text_at("side")} {scan.text_at("legibility")} {placement}"
}

fn Story.move_own_scan(self) {
  moved = move_scan(@ann, @path(@temple, "B"), @hermitage)
  expect moved.text_at("id") == @scan("B").id and label_of(moved) == "1 back legible placed"
  expect moved.text_at("url") == "{@path(@hermitage, "B")}/image"
  expect anonymous().get("{@path(@temple, "B")}/image").status() == 404
  @check_list(@temple, ["A", "C"])
  @check_list(@hermitage, ["B", "D"])
  expect @uploaders(@hermitage) == ["ann", "bob"]
}

fn Story.read_both_copies(self) {
  reading = anonymous().get("/copies/{@temple}/reading")
  expect columns(reading, "sides", ["source"]) == ["main", "substitute", "main", "gap"]
  expect reading.int_at("switches") == 2
  expect reading.text_at("sides.1.scan.from_copy.name") == "Hermitage"
  expect anonymous().get(reading.text_at("sides.1.scan.url")).bytes() == @scan("B").image

  rescans = anonymous().get("/copies/{@temple}/rescans")
  expect columns(rescans, "rescans", ["leaf", "side", "reason", "is_urgent"])
    == ["1 back missing false", "2 back missing true"]
  expect columns(anonymous().get("/copies/{@hermitage}/rescans"), "rescans", ["leaf", "side"])
    == ["2 front", "2 back"]
}

fn Story.move_nothing(self) {
  (path, list) = (@path(@temple, "A"), "/copies/{@temple}/scans")
  before = anonymous().get(list)
  expect move_scan(@bob, path, @hermitage).status() == 403
  expect move_scan(anonymous(), path, @hermitage).status() == 401
  expect @ann.patch(path, `{"copy_id":"unknown","leaf":"2"}`).status() == 400
  expect anonymous().get(list).body == before.body

  stayed = move_scan(@ann, path, @temple)
  expect label_of(stayed) == "1 front legible placed" and stayed.body == before.json_at("scans.0")
  expect anonymous().get(list).body == before.body
}

fn Story.move_as_librarian(self) {
  expect move_scan(@pema, @path(@temple, "A"), @hermitage).status() == 200
  @check_list(@hermitage, ["A", "B", "D"])
  expect @uploaders(@hermitage) == ["ann", "ann", "bob"]
  first = anonymous().get("/copies/{@hermitage}/reading").text_at("sides.0.scan.url")
  expect anonymous().get(first).bytes() == @scan("D").image
}

fn Story.move_between_editions(self) {
  stray = move_scan(@ann, @path(@temple, "C"), @gift)
  expect label_of(stray) == "2 front legible unplaced"
  expect anonymous().get("/copies/{@gift}/rescans").json_at("unplaced_scans") == "[{stray.body}]"
  expect columns(anonymous().get("/editions/{@heart_sutra}/reading"), "sides", ["source"])
    == ["main", "main", "gap", "gap"]

  fields = json.object().put("copy_id", @hermitage).put("side", "back")
  expect label_of(@ann.patch(@path(@gift, "C"), fields.finish())) == "2 back legible placed"
  @check_list(@gift, [])
}

fn Story.tidy_up(self) {
  expect @pema.delete("/copies/{@temple}").status() == 204
  start([])
  @check_list(@hermitage, ["A", "B", "C", "D"])
  expect @bob.delete(@path(@hermitage, "A")).status() == 403
  expect @ann.delete(@path(@hermitage, "A")).status() == 204
}

test "scans that went to the wrong copy are moved" with scenarios {
  settings = ["LIBRARIAN_NAME=pema", "LIBRARIAN_PASSWORD=pema password"]
  scenarios.run(main.main, settings: settings, () => {
    pema = log_in("pema")
    (ann, bob) = (new_member(pema, "ann", "volunteer"), new_member(pema, "bob", "volunteer"))
    heart_sutra = add_edition(pema, "Derge", 2)
    temple = add_copy(pema, heart_sutra, "Temple")
    hermitage = add_copy(pema, heart_sutra, "Hermitage")
    gift = add_copy(pema, add_edition(pema, "Derge", 1, title: "Diamond Sutra"), "Gift")
    var story = Story { pema, ann, bob, heart_sutra, temple, hermitage, gift }
    story.upload("A", ann, temple, "1 front")
    story.upload("B", ann, temple, "1 back")
    story.upload("C", ann, temple, "2 front")
    story.upload("D", bob, hermitage, "1 front")

    story.move_own_scan()
    story.read_both_copies()
    story.move_nothing()
    story.move_as_librarian()
    story.move_between_editions()
    story.tidy_up()
  })
}
