import server/scenarios { anonymous }
import ./scenes {
  Uploaded, add_copy, add_edition, add_scan, columns, log_in, move_scan, new_member, picture,
  post_scan, scan_path, with_server,
}

test "a side is listed until its copy has a legible scan of it" with scenarios {
  with_server(() => {
    head = log_in("head")
    derge = add_edition(head, "Derge", 2)
    (temple, hermitage) = (add_copy(head, derge, "Temple"), add_copy(head, derge, "Hermitage"))
    for label in ["1 front legible", "1 front illegible", "1 back illegible", "20 back legible"] {
      _ = post_scan(head, temple, label)
    }

    _ = post_scan(head, hermitage, "2 front legible")
    path = "/copies/{temple}/rescans"
    listed = anonymous().get(path)
    expect listed.int_at("rescans.size") == 3
    expect listed.json_at("rescans.0")
      == `{"leaf":"1","side":"back","reason":"illegible","is_urgent":true}`
    expect listed.json_at("rescans.1")
      == `{"leaf":"2","side":"front","reason":"missing","is_urgent":false}`
    expect listed.json_at("rescans.2")
      == `{"leaf":"2","side":"back","reason":"missing","is_urgent":true}`
    expect listed.int_at("unplaced_scans.size") == 1

    _ = head.patch(scan_path(temple, listed.text_at("unplaced_scans.0.id")), `{"leaf":"2"}`)
    for label in ["1 back legible", "2 front legible"] { _ = post_scan(head, temple, label) }
    expect anonymous().get(path).body == `{"rescans":[],"unplaced_scans":[],"clashing_scans":[]}`
    expect anonymous().get("/copies/unknown/rescans").status() == 404
  })
}

test "joining two leaves that were both scanned lists the scans that clash" with scenarios {
  with_server(() => {
    head = log_in("head")
    derge = add_edition(head, "Derge", 3)
    temple = add_copy(head, derge, "Temple")
    labels = ["2 front legible", "3 front illegible", "2 back legible"]
    uploads = labels.map(label => post_scan(head, temple, label))
    path = "/copies/{temple}/rescans"
    expect anonymous().get(path).json_at("clashing_scans") == "[]"
    joining = `{"numbering":{"irregular_leaves":["2-3"]}}`
    expect head.patch("/editions/{derge}", joining).status() == 200

    listed = anonymous().get(path)
    expect listed.json_at("clashing_scans") == "[{uploads[0].body},{uploads[1].body}]"
    expect listed.json_at("unplaced_scans") == "[]"
    reading = anonymous().get("/copies/{temple}/reading")
    expect [2, 3].map(at => copy anonymous().get(reading.text_at("sides.{at}.scan.url")).bytes())
      == [picture("{temple} 2 front legible"), picture("{temple} 2 back legible")]
  })
}

// The copy has to list just these scans as clashing, in order, each with a link to its own picture.
fn check_clashing(copy_id: Str, scans: [Uploaded]) {
  listed = anonymous().get("/copies/{copy_id}/rescans")
  expect columns(listed, "clashing_scans", ["url"]) == scans.map(scan => scan.url)
  for scan in scans { expect anonymous().get(scan.url).bytes() == scan.image }
}

test "a leaf's whole label never clashes, and a relabeling or a removal ends a clash"
    with scenarios {
  with_server(() => {
    head = log_in("head")
    ann = new_member(head, "ann", "volunteer")
    temple = add_copy(head, add_edition(head, "Derge", 3, irregular: ["2-3"]), "Temple")
    fronts = ["2 front legible", "3 front illegible"].map(label => add_scan(ann, temple, label))
    back = add_scan(ann, temple, "2 back legible")
    _ = add_scan(ann, temple, "2-3 back legible")
    rescan = add_scan(ann, temple, "2 back legible", picture("a rescan"))
    check_clashing(temple, fronts)

    rival = add_scan(ann, temple, "3 back legible")
    check_clashing(temple, fronts + [back, rescan, rival])

    expect ann.patch(fronts[1].path, `{"leaf":"2-3"}`).status() == 200
    expect ann.delete(rival.path).status() == 204
    check_clashing(temple, [])
  })
}

test "scans clash once they're in one copy, and until their leaf is split" with scenarios {
  with_server(() => {
    head = log_in("head")
    ann = new_member(head, "ann", "volunteer")
    derge = add_edition(head, "Derge", 4, irregular: ["1-3"])
    (temple, gift) = (add_copy(head, derge, "Temple"), add_copy(head, derge, "Gift"))
    first = add_scan(ann, temple, "1 front legible")
    second = add_scan(ann, gift, "3 front legible")
    for copy_id in [temple, gift] { check_clashing(copy_id, []) }

    moved = move_scan(ann, first.path, gift)
    check_clashing(gift, [Uploaded { ..first, url: moved.text_at("url") }, second])
    check_clashing(temple, [])

    expect head.patch("/editions/{derge}", `{"numbering":{"irregular_leaves":[]}}`).status() == 200
    check_clashing(gift, [])
  })
}
