import server/scenarios { anonymous }
import ./scenes { add_copy, add_edition, log_in, post_scan, scan_path, with_server }

test "a side is listed until its copy has a legible scan of it" with scenarios {
  with_server(() => {
    head = log_in("head")
    derge = add_edition(head, "Derge", 2)
    (temple, hermitage) = (add_copy(head, derge, "Temple"), add_copy(head, derge, "Hermitage"))
    for label in ["1 front legible", "1 front illegible", "1 back illegible", "20 back legible"] {
      _ = post_scan(head, temple, label)
    }

    _ = post_scan(head, hermitage, "2 front legible")
    path = "/copies/{temple}/rescans"
    listed = anonymous().get(path)
    expect listed.int_at("rescans.size") == 3
    expect listed.json_at("rescans.0")
      == `{"leaf":"1","side":"back","reason":"illegible","is_urgent":true}`
    expect listed.json_at("rescans.1")
      == `{"leaf":"2","side":"front","reason":"missing","is_urgent":false}`
    expect listed.json_at("rescans.2")
      == `{"leaf":"2","side":"back","reason":"missing","is_urgent":true}`
    expect listed.int_at("unplaced_scans.size") == 1

    _ = head.patch(scan_path(temple, listed.text_at("unplaced_scans.0.id")), `{"leaf":"2"}`)
    for label in ["1 back legible", "2 front legible"] { _ = post_scan(head, temple, label) }
    expect anonymous().get(path).body == `{"rescans":[],"unplaced_scans":[],"clashing_scans":[]}`
    expect anonymous().get("/copies/unknown/rescans").status() == 404
  })
}

test "joining two leaves that were both scanned lists the scans that clash" with scenarios {
  with_server(() => {
    head = log_in("head")
    derge = add_edition(head, "Derge", 3)
    temple = add_copy(head, derge, "Temple")
    labels = ["2 front legible", "3 front illegible", "2 back legible"]
    uploads = labels.map(label => post_scan(head, temple, label))
    joining = `{"numbering":{"irregular_leaves":["2-3"]}}`
    expect head.patch("/editions/{derge}", joining).status() == 200

    listed = anonymous().get("/copies/{temple}/rescans")
    expect listed.json_at("clashing_scans") == "[{uploads[0].body},{uploads[1].body}]"
    expect listed.json_at("unplaced_scans") == "[]"
  })
}
