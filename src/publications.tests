import tasks
import server/scenarios { anonymous, power_loss, start }
import ./scenes {
  add_copy, add_edition, log_in, picture, post_publication, post_scan, publish_copy, with_server,
}

test "a publication keeps its moment's reading through a rescan and a power failure"
    with scenarios {
  with_server(() => {
    head = log_in("head")
    derge = add_edition(head, "Derge", 1)
    (temple, hermitage) = (add_copy(head, derge, "Temple"), add_copy(head, derge, "Hermitage"))
    _ = post_scan(head, temple, "1 front legible")
    _ = post_scan(head, hermitage, "1 back illegible")
    (source, id, live) = each(
      ("copy_id", hermitage, "/copies/{hermitage}/reading"),
      ("edition_id", derge, "/editions/{derge}/reading"),
    )
    published = post_publication(head, "Winter retreat", source, id)
    expect published.status() == 201 and published.text_at("edition_id") == derge
    expect published.json_at("reading") == head.get(live).body

    _ = post_scan(head, temple, "1 back legible")
    power_loss()
    start([])
    shown = anonymous().get("/publications/{published.text_at("id")}")
    expect shown.json_at("reading") == published.json_at("reading")
    expect shown.json_at("reading") != head.get(live).body
    expect anonymous().get(shown.text_at("reading.sides.1.scan.url")).bytes()
      == picture("{hermitage} 1 back illegible")
  })
}

test "a side is improvable if it's a gap with a scan, or illegible with a legible one"
    with scenarios {
  with_server(() => {
    head = log_in("head")
    derge = add_edition(head, "Derge", 3, irregular: ["2-3"])
    (temple, hermitage) = (add_copy(head, derge, "Temple"), add_copy(head, derge, "Hermitage"))
    foreign = add_copy(head, add_edition(head, "Narthang", 3), "Other blocks")
    _ = post_scan(head, hermitage, "1 front legible")
    _ = post_scan(head, temple, "1 back illegible")
    path = "/publications/{publish_copy(head, temple)}"
    for (copy_id, label, improvable) in [
      (temple, "1 front legible", 0),
      (hermitage, "1 back illegible", 0),
      (foreign, "2 front legible", 0),
      (temple, "4 front legible", 0),
      (temple, "3 front illegible", 1),
      (hermitage, "2-3 front legible", 1),
      (hermitage, "1 back legible", 2),
    ] {
      expect post_scan(head, copy_id, label).status() == 201
      expect anonymous().get(path).int_at("improvable") == improvable
    }
  })
}

test "a publication needs a title, and one copy or edition that's known" with scenarios {
  with_server(() => {
    head = log_in("head")
    derge = add_edition(head, "Derge", 1)
    for title in ["", "ཀ".repeat(501)] {
      expect post_publication(head, title, "edition_id", derge).status() == 400
    }

    for body in [
      `{"copy_id":"a"}`,
      `{"title":"a"}`,
      `{"title":"a","copy_id":null}`,
      `{"title":"a","copy_id":"b","edition_id":"c"}`,
    ] {
      expect head.post("/publications", body).status() == 400
    }

    for source in ["copy_id", "edition_id"] {
      expect post_publication(head, "a", source, "unknown").status() == 404
    }

    expect head.get("/editions/{derge}/publications").body == `{"publications":[]}`
    expect post_publication(head, "ཀ".repeat(500), "edition_id", derge).status() == 201
    expect head.get("/editions/unknown/publications").status() == 404
  })
}

test "withdrawing a publication leaves its scans, and the other publications" with scenarios {
  with_server(() => {
    head = log_in("head")
    derge = add_edition(head, "Derge", 1)
    temple = add_copy(head, derge, "Temple")
    url = post_scan(head, temple, "1 front legible").text_at("url")
    _ = post_publication(head, "Other blocks", "edition_id", add_edition(head, "Narthang", 1))
    ids = ["c", "b", "a"].map(
      title => post_publication(head, title, "copy_id", temple).text_at("id")
    )

    path = "/publications/{ids[1]}"
    expect head.delete(path).status() == 204
    expect head.get(path).status() == 404 and head.delete(path).status() == 404
    expect anonymous().get("/editions/{derge}/publications").json_at("publications")
      == "[\{\"id\":\"{ids[0]}\",\"title\":\"c\"},\{\"id\":\"{ids[2]}\",\"title\":\"a\"}]"
    expect anonymous().get(url).bytes() == picture("{temple} 1 front legible")
  })
}

test "of two requests for an edition's last publication, one is refused" with scenarios {
  with_server(() => {
    head = log_in("head")
    derge = add_edition(head, "Derge", 1)
    temple = add_copy(head, derge, "Temple")
    for _ in 1..20 { _ = publish_copy(head, temple) }
    statuses = tasks.map_index(2, _ => post_publication(head, "Last", "edition_id", derge).status())
    expect statuses.sorted() == [201, 409]
  })
}

test "whatever fails, an accepted publication is kept and a retry doesn't add another"
    with scenarios {
  with_server(() => {
    head = log_in("head")
    derge = add_edition(head, "Derge", 1)
    temple = add_copy(head, derge, "Temple")
    _ = post_scan(head, temple, "1 front legible")
    client = head.with_header("idempotency-key", "a")
    first = simulate(() => post_publication(client, "Winter retreat", "copy_id", temple))

    id = publish_copy(client, temple)
    if first.end is :status(201) { expect first.text_at("id") == id }
    expect head.get("/publications/{id}").json_at("reading")
      == head.get("/copies/{temple}/reading").body
    expect head.get("/editions/{derge}/publications").int_at("publications.size") == 1
  })
}
