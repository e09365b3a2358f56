// Moving a scan that went to the wrong copy.
import json
import tasks
import server/scenarios { TestClient, anonymous, power_loss, start, wait }
import ./scenes {
  add_copy, add_edition, add_scan, log_in, move_scan, new_member, picture, scan_path, with_server,
}

// ## One scan, and what can go wrong as it moves

// Each copy is of its own edition, and ann has sent Temple one scan, of 1 front.
data Stacks { head: TestClient, ann: TestClient, temple: Text, gift: Text, attic: Text, id: Text }

fn three_stacks() -> Stacks {
  head = log_in("head")
  ann = new_member(head, "ann", "volunteer")
  [temple, gift, attic] = ["Temple", "Gift", "Attic"].map(
    name => add_copy(head, add_edition(head, name, 2), name)
  ) else panic("there are three")
  Stacks { head, ann, temple, gift, attic, id: add_scan(ann, temple, "1 front legible").id }
}

fn Stacks.path_in(self, copy_id: Str) -> Text { scan_path(copy_id, @id) }

// Returns the scan's copy and side. It fails unless just one copy has it, and it's still ann's
// picture.
fn Stacks.whereabouts(self) -> (Text, Text) {
  var found = List<(Text, Text)>()
  for copy_id in [@temple, @gift, @attic] {
    uploads = @head.get("/copies/{copy_id}/uploads")
    image = anonymous().get("{@path_in(copy_id)}/image")
    if uploads.int_at("scans.size") == 0 {
      expect image.status() == 404
      continue
    }

    expect uploads.int_at("scans.size") == 1 and uploads.text_at("scans.0.uploaded_by") == "ann"
    expect image.bytes() == picture("{@temple} 1 front legible")
    found.push((copy_id, uploads.text_at("scans.0.side")))
  }

  expect found.size == 1
  found[0]
}

// The picture was uploaded for Temple, and a file that no row holds is freed in the background.
test "a moved scan's picture outlasts the copy that it was sent to" with scenarios {
  with_server(() => {
    stacks = three_stacks()
    Stacks { head, temple, gift, .. } = stacks
    moved = move_scan(head, stacks.path_in(temple), gift)
    expect moved.body == head.get("/copies/{gift}/scans").json_at("scans.0")
    expect stacks.whereabouts() == (gift, "front")
    expect move_scan(head, stacks.path_in(temple), gift).status() == 404

    expect head.delete("/copies/{temple}").status() == 204
    wait(48h)
    power_loss()
    start([])
    wait(48h)
    expect anonymous().get(moved.text_at("url")).bytes() == picture("{temple} 1 front legible")
  })
}

test "a correction with any bad part changes nothing" with scenarios {
  with_server(() => {
    stacks = three_stacks()
    Stacks { ann, temple, gift, .. } = stacks
    path = stacks.path_in(temple)
    for copy_id in [
      "null",
      "7",
      `""`,
      `"\u0000"`,
      json.quote("{gift} "),
      json.quote("a".repeat(60_000)),
    ] {
      expect ann.patch(path, "\{\"copy_id\":{copy_id},\"side\":\"back\"}").status() == 400
    }

    expect ann.patch(path, json.object().put("copy_id", gift).put("side", "top").finish()).status()
      == 400
    expect stacks.whereabouts() == (temple, "front")
  })
}

test "whatever fails, a scan that two people move at once ends up whole in one copy"
    with scenarios {
  with_server(() => {
    stacks = three_stacks()
    Stacks { head, ann, temple, gift, attic, .. } = stacks
    path = stacks.path_in(temple)
    (to_gift, to_attic) = simulate(
      () => tasks.all(
        () => ann.patch(path, json.object().put("copy_id", gift).put("side", "back").finish()),
        () => move_scan(head, path, attic),
      )
    )

    found = stacks.whereabouts()
    expect found.1 == (if found.0 == gift { "back" } else { "front" })
    if to_gift.end is :status(200) { expect found.0 == gift }
    if to_attic.end is :status(200) { expect found.0 == attic }
  })
}

test "a copy isn't deleted from under a move" with scenarios {
  with_server(() => {
    stacks = three_stacks()
    Stacks { head, ann, temple, gift, .. } = stacks
    statuses = simulate(
      only: [],
      () => tasks.all(
        () => move_scan(ann, stacks.path_in(temple), gift).status(),
        () => head.delete("/copies/{gift}").status(),
      ),
    )

    expect statuses == (200, 409) or statuses == (400, 204)
    home = if statuses.0 == 200 { gift } else { temple }
    expect head.get("{stacks.path_in(home)}/image").bytes() == picture("{temple} 1 front legible")
  })
}

test "a move that's repeated under its idempotency key gets the first reply" with scenarios {
  with_server(() => {
    stacks = three_stacks()
    (ann, path) = (stacks.ann.with_header("idempotency-key", "a"), stacks.path_in(stacks.temple))
    first = move_scan(ann, path, stacks.gift)
    expect first.status() == 200 and move_scan(ann, path, stacks.gift).body == first.body
    expect stacks.whereabouts() == (stacks.gift, "front")
  })
}
