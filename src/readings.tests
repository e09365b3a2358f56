import server/scenarios { Reply, TestClient, anonymous }
import ./scenes {
  add_copy, add_edition, add_scan, columns, log_in, picture, post_scan, saved_name, with_server,
}

fn scan_all(volunteer: TestClient, copy_id: Str, labels: Str) {
  for label in labels.split(',') { _ = add_scan(volunteer, copy_id, label.trim()) }
}

// Returns a line for each side, such as "1 back substitute Hermitage".
fn outline(reading: Reply) -> List<Text> {
  columns(reading, "sides", ["leaf", "side", "source", "scan.from_copy.name"])
}

test "a reading fills damaged places from the same blocks, and marks what's left" with scenarios {
  with_server(() => {
    head = log_in("head")
    derge = add_edition(head, "Derge", 2, irregular: ["1.1"])
    (temple, hermitage) = (add_copy(head, derge, "Temple"), add_copy(head, derge, "Hermitage"))
    other = add_copy(head, add_edition(head, "Narthang", 2), "Other blocks")
    scan_all(head, temple, "2 back illegible, 1 back illegible, 1.1 back legible, 1 front legible")
    scan_all(head, hermitage, "1 front legible, 1 back legible, 1.1 front legible")
    scan_all(head, other, "2 front legible, 2 back legible")

    reading = anonymous().get("/copies/{temple}/reading")
    expect outline(reading) == [
      "1 front main Temple",
      "1 back substitute Hermitage",
      "1.1 front substitute Hermitage",
      "1.1 back main Temple",
      "2 front gap",
      "2 back main Temple",
    ]
    expect ["switches", "substitutes", "illegible", "gaps"].map(it => reading.int_at(it))
      == [2, 2, 1, 1]
    expect reading.text_at("sides.1.scan.file_name")
      == "0002_1_back_substitute-from-{hermitage}.jpg"
    expect reading.text_at("sides.5.scan.file_name") == "0006_2_back_illegible.jpg"
    image = anonymous().get(reading.text_at("sides.1.scan.url"))
    expect image.bytes() == picture("{hermitage} 1 back legible")

    smoothest = anonymous().get("/editions/{derge}/reading")
    expect smoothest.int_at("switches") == 1 and smoothest.text_at("main_copy.id") == hermitage
    expect outline(smoothest)[3] == "1.1 back substitute Temple"
  })
}

test "a reading follows the librarian's corrections, and a rescan" with scenarios {
  with_server(() => {
    head = log_in("head")
    (derge, narthang) = (add_edition(head, "Derge", 2), add_edition(head, "Narthang", 2))
    (temple, gift) = (add_copy(head, derge, "Temple"), add_copy(head, derge, "Gift"))
    scan_all(head, temple, "1 front legible")
    scan_all(head, gift, "2 back legible")
    path = "/copies/{temple}/reading"

    _ = head.patch("/editions/{derge}", `{"numbering":{"irregular_leaves":["1-2"]}}`)
    expect outline(head.get(path)) == ["1-2 front main Temple", "1-2 back substitute Gift"]

    _ = head.patch("/copies/{gift}", "\{\"edition_id\":\"{narthang}\"}")
    expect outline(head.get(path)) == ["1-2 front main Temple", "1-2 back gap"]

    rescan = post_scan(head, temple, "1-2 front legible")
    expect head.get(path).text_at("sides.0.scan.url")
      == "{rescan.text_at("url")}?file_name=0001_1-2_front.jpg"
  })
}

test "an edition with no copies is all gaps, and an unknown one isn't found" with scenarios {
  with_server(() => {
    edition = add_edition(log_in("head"), "Derge", 1)
    expect outline(anonymous().get("/editions/{edition}/reading")) == ["1 front gap", "1 back gap"]
    expect anonymous().get("/editions/unknown/reading").status() == 404
    expect anonymous().get("/copies/unknown/reading").status() == 404
  })
}

test "a browser saves a reading in order, with its substitutes marked" with scenarios {
  with_server(() => {
    head = log_in("head")
    derge = add_edition(head, "Derge", 10)
    (temple, hermitage) = (add_copy(head, derge, "Temple"), add_copy(head, derge, "Hermitage"))
    scan_all(head, temple, "2 front legible, 2 back illegible")
    scan_all(head, hermitage, "10 front legible")

    reading = anonymous().get("/copies/{temple}/reading")
    images = [2, 3, 18].map(at => anonymous().get(reading.text_at("sides.{at}.scan.url")))
    expect images.map(image => saved_name(image)) == [
      "0003_2_front.jpg",
      "0004_2_back_illegible.jpg",
      "0019_10_front_substitute-from-{hermitage}.jpg",
    ]
  })
}
