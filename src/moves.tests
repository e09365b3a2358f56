// Moving a scan that went to the wrong copy.
import json
import tasks
import server/scenarios { Reply, TestClient, anonymous, power_loss, start, wait }
import ./scenes {
  Uploaded, add_copy, add_edition, add_scan, columns, log_in, move_scan, new_member, picture,
  scan_path, with_server,
}

// ## Where moved scans end up

// Temple and Hermitage are of one edition with two leaves. In the order of these fields, ann has
// sent Temple its first three sides, and then bob has sent Hermitage its 1 front.
data Misfiled {
  head: TestClient,
  ann: TestClient,
  bob: TestClient,
  derge: Text,
  temple: Text,
  hermitage: Text,
  first: Uploaded,
  second: Uploaded,
  third: Uploaded,
  bobs: Uploaded,
}

fn misfile() -> Misfiled {
  head = log_in("head")
  (ann, bob) = (new_member(head, "ann", "volunteer"), new_member(head, "bob", "volunteer"))
  derge = add_edition(head, "Derge", 2)
  (temple, hermitage) = (add_copy(head, derge, "Temple"), add_copy(head, derge, "Hermitage"))
  first = add_scan(ann, temple, "1 front legible")
  second = add_scan(ann, temple, "1 back legible")
  third = add_scan(ann, temple, "2 front legible")
  bobs = add_scan(bob, hermitage, "1 front legible")
  Misfiled { head, ann, bob, derge, temple, hermitage, first, second, third, bobs }
}

// The copy has to list just these scans, in order, and each has to download its own picture.
fn check_list(copy_id: Str, scans: [Uploaded]) {
  listed = anonymous().get("/copies/{copy_id}/scans")
  expect columns(listed, "scans", ["id"]) == scans.map(scan => scan.id)
  for at, url in columns(listed, "scans", ["url"]) {
    expect anonymous().get(url).bytes() == scans[at].image
  }
}

fn uploaders(librarian: TestClient, copy_id: Str) -> List<Text> {
  columns(librarian.get("/copies/{copy_id}/uploads"), "scans", ["uploaded_by"])
}

fn label_of(scan: Reply) -> Text {
  expect scan.status() == 200
  placement = if scan.json_at("is_placed") == "true" { "placed" } else { "unplaced" }
  "{scan.text_at("leaf")} {scan.text_at("side")} {scan.text_at("legibility")} {placement}"
}

test "a volunteer moves their scan, and both copies' lists and readings follow" with scenarios {
  with_server(() => {
    Misfiled { head, ann, temple, hermitage, first, second, third, bobs, .. } = misfile()
    moved = move_scan(ann, second.path, hermitage)
    expect moved.text_at("id") == second.id and label_of(moved) == "1 back legible placed"
    expect moved.text_at("url") == "{scan_path(hermitage, second.id)}/image"
    expect anonymous().get(second.url).status() == 404
    check_list(temple, [first, third])
    check_list(hermitage, [second, bobs])
    expect uploaders(head, hermitage) == ["ann", "bob"]

    reading = anonymous().get("/copies/{temple}/reading")
    expect columns(reading, "sides", ["source", "scan.from_copy.name"])
      == ["main Temple", "substitute Hermitage", "main Temple", "gap"]
    expect reading.int_at("switches") == 2
    expect anonymous().get(reading.text_at("sides.1.scan.url")).bytes() == second.image

    rescans = anonymous().get("/copies/{temple}/rescans")
    expect columns(rescans, "rescans", ["leaf", "side", "reason", "is_urgent"])
      == ["1 back missing false", "2 back missing true"]
    expect columns(anonymous().get("/copies/{hermitage}/rescans"), "rescans", ["leaf", "side"])
      == ["2 front", "2 back"]
  })
}

test "a move that's refused, or is to the scan's own copy, changes nothing" with scenarios {
  with_server(() => {
    Misfiled { ann, bob, temple, hermitage, first, .. } = misfile()
    list = "/copies/{temple}/scans"
    before = anonymous().get(list)
    expect move_scan(bob, first.path, hermitage).status() == 403
    expect move_scan(anonymous(), first.path, hermitage).status() == 401
    expect ann.patch(first.path, `{"copy_id":"unknown","leaf":"2"}`).status() == 400
    expect anonymous().get(list).body == before.body

    stayed = move_scan(ann, first.path, temple)
    expect label_of(stayed) == "1 front legible placed" and stayed.body == before.json_at("scans.0")
    expect anonymous().get(list).body == before.body
  })
}

test "scans that a librarian moves keep their age and their volunteer, across a restart"
    with scenarios {
  with_server(() => {
    Misfiled { head, ann, bob, temple, hermitage, first, second, third, bobs, .. } = misfile()
    for scan in [second, first, third] {
      expect move_scan(head, scan.path, hermitage).status() == 200
    }

    check_list(hermitage, [first, second, third, bobs])
    expect uploaders(head, hermitage) == ["ann", "ann", "ann", "bob"]
    chosen = anonymous().get("/copies/{hermitage}/reading").text_at("sides.0.scan.url")
    expect anonymous().get(chosen).bytes() == bobs.image

    expect head.delete("/copies/{temple}").status() == 204
    start([])
    check_list(hermitage, [first, second, third, bobs])
    expect bob.delete(scan_path(hermitage, first.id)).status() == 403
    expect ann.delete(scan_path(hermitage, first.id)).status() == 204
  })
}

test "a scan that's moved to another edition is placed by that one's numbering" with scenarios {
  with_server(() => {
    Misfiled { head, ann, derge, hermitage, third, bobs, .. } = misfile()
    gift = add_copy(head, add_edition(head, "Derge", 1, title: "Diamond Sutra"), "Gift")
    stray = move_scan(ann, third.path, gift)
    expect label_of(stray) == "2 front legible unplaced"
    expect anonymous().get("/copies/{gift}/rescans").json_at("unplaced_scans") == "[{stray.body}]"
    expect columns(anonymous().get("/editions/{derge}/reading"), "sides", ["source"])
      == ["main", "main", "gap", "gap"]

    fields = json.object().put("copy_id", hermitage).put("side", "back").finish()
    expect label_of(ann.patch(scan_path(gift, third.id), fields)) == "2 back legible placed"
    check_list(gift, [])
    start([])
    check_list(hermitage, [third, bobs])
  })
}

// ## One scan, and what can go wrong as it moves

// Each copy is of its own edition, and ann has sent Temple one scan, of 1 front.
data Stacks { head: TestClient, ann: TestClient, temple: Text, gift: Text, attic: Text, id: Text }

fn three_stacks() -> Stacks {
  head = log_in("head")
  ann = new_member(head, "ann", "volunteer")
  [temple, gift, attic] = ["Temple", "Gift", "Attic"].map(
    name => add_copy(head, add_edition(head, name, 2), name)
  ) else panic("there are three")
  Stacks { head, ann, temple, gift, attic, id: add_scan(ann, temple, "1 front legible").id }
}

fn Stacks.path_in(self, copy_id: Str) -> Text { scan_path(copy_id, @id) }

// Returns the scan's copy and side. It fails unless just one copy has it, and it's still ann's
// picture.
fn Stacks.whereabouts(self) -> (Text, Text) {
  var found = List<(Text, Text)>()
  for copy_id in [@temple, @gift, @attic] {
    uploads = @head.get("/copies/{copy_id}/uploads")
    image = anonymous().get("{@path_in(copy_id)}/image")
    if uploads.int_at("scans.size") == 0 {
      expect image.status() == 404
      continue
    }

    expect uploads.int_at("scans.size") == 1 and uploads.text_at("scans.0.uploaded_by") == "ann"
    expect image.bytes() == picture("{@temple} 1 front legible")
    found.push((copy_id, uploads.text_at("scans.0.side")))
  }

  expect found.size == 1
  found[0]
}

// The picture was uploaded for Temple, and a file that no row holds is freed in the background.
test "a moved scan's picture outlasts the copy that it was sent to" with scenarios {
  with_server(() => {
    stacks = three_stacks()
    Stacks { head, temple, gift, .. } = stacks
    moved = move_scan(head, stacks.path_in(temple), gift)
    expect moved.body == head.get("/copies/{gift}/scans").json_at("scans.0")
    expect stacks.whereabouts() == (gift, "front")
    expect move_scan(head, stacks.path_in(temple), gift).status() == 404

    expect head.delete("/copies/{temple}").status() == 204
    wait(48h)
    power_loss()
    start([])
    wait(48h)
    expect anonymous().get(moved.text_at("url")).bytes() == picture("{temple} 1 front legible")
  })
}

test "a correction with any bad part changes nothing" with scenarios {
  with_server(() => {
    stacks = three_stacks()
    Stacks { ann, temple, gift, .. } = stacks
    path = stacks.path_in(temple)
    for copy_id in [
      "null",
      "7",
      `""`,
      `"\u0000"`,
      json.quote("{gift} "),
      json.quote("a".repeat(60_000)),
    ] {
      expect ann.patch(path, "\{\"copy_id\":{copy_id},\"side\":\"back\"}").status() == 400
    }

    expect ann.patch(path, json.object().put("copy_id", gift).put("side", "top").finish()).status()
      == 400
    expect stacks.whereabouts() == (temple, "front")
  })
}

test "whatever fails, a scan that two people move at once ends up whole in one copy"
    with scenarios {
  with_server(() => {
    stacks = three_stacks()
    Stacks { head, ann, temple, gift, attic, .. } = stacks
    path = stacks.path_in(temple)
    (to_gift, to_attic) = simulate(
      () => tasks.all(
        () => ann.patch(path, json.object().put("copy_id", gift).put("side", "back").finish()),
        () => move_scan(head, path, attic),
      )
    )

    found = stacks.whereabouts()
    expect found.1 == (if found.0 == gift { "back" } else { "front" })
    if to_gift.end is :status(200) { expect found.0 == gift }
    if to_attic.end is :status(200) { expect found.0 == attic }
  })
}

test "a copy isn't deleted from under a move" with scenarios {
  with_server(() => {
    stacks = three_stacks()
    Stacks { head, ann, temple, gift, .. } = stacks
    statuses = simulate(
      only: [],
      () => tasks.all(
        () => move_scan(ann, stacks.path_in(temple), gift).status(),
        () => head.delete("/copies/{gift}").status(),
      ),
    )

    expect statuses == (200, 409) or statuses == (400, 204)
    home = if statuses.0 == 200 { gift } else { temple }
    expect head.get("{stacks.path_in(home)}/image").bytes() == picture("{temple} 1 front legible")
  })
}

test "a move that's repeated under its idempotency key gets the first reply" with scenarios {
  with_server(() => {
    stacks = three_stacks()
    (ann, path) = (stacks.ann.with_header("idempotency-key", "a"), stacks.path_in(stacks.temple))
    first = move_scan(ann, path, stacks.gift)
    expect first.status() == 200 and move_scan(ann, path, stacks.gift).body == first.body
    expect stacks.whereabouts() == (stacks.gift, "front")
  })
}
