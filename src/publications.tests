import json
import tasks
import server/scenarios { TestClient, anonymous, power_loss, start }
import ./scenes {
  Uploaded, add_copy, add_edition, add_scan, columns, log_in, new_member, picture, post_publication,
  post_scan, publish_copy, with_server,
}
import ./shown { open_page }

test "a publication keeps its moment's reading through a rescan and a power failure"
    with scenarios {
  with_server(() => {
    head = log_in("head")
    derge = add_edition(head, "Derge", 1)
    (temple, hermitage) = (add_copy(head, derge, "Temple"), add_copy(head, derge, "Hermitage"))
    _ = post_scan(head, temple, "1 front legible")
    _ = post_scan(head, hermitage, "1 back illegible")
    (source, id, live) = each(
      ("copy_id", hermitage, "/copies/{hermitage}/reading"),
      ("edition_id", derge, "/editions/{derge}/reading"),
    )
    published = post_publication(head, "Winter retreat", source, id)
    expect published.status() == 201 and published.text_at("edition_id") == derge
    expect published.json_at("reading") == head.get(live).body

    _ = post_scan(head, temple, "1 back legible")
    power_loss()
    start([])
    shown = anonymous().get("/publications/{published.text_at("id")}")
    expect shown.json_at("reading") == published.json_at("reading")
    expect shown.json_at("reading") != head.get(live).body
    expect anonymous().get(shown.text_at("reading.sides.1.scan.url")).bytes()
      == picture("{hermitage} 1 back illegible")
  })
}

test "a side is improvable if it's a gap with a scan, or illegible with a legible one"
    with scenarios {
  with_server(() => {
    head = log_in("head")
    derge = add_edition(head, "Derge", 3, irregular: ["2-3"])
    (temple, hermitage) = (add_copy(head, derge, "Temple"), add_copy(head, derge, "Hermitage"))
    foreign = add_copy(head, add_edition(head, "Narthang", 3), "Other blocks")
    _ = post_scan(head, hermitage, "1 front legible")
    _ = post_scan(head, temple, "1 back illegible")
    path = "/publications/{publish_copy(head, temple)}"
    for (copy_id, label, improvable) in [
      (temple, "1 front legible", 0),
      (hermitage, "1 back illegible", 0),
      (foreign, "2 front legible", 0),
      (temple, "4 front legible", 0),
      (temple, "3 front illegible", 1),
      (hermitage, "2-3 front legible", 1),
      (hermitage, "1 back legible", 2),
    ] {
      expect post_scan(head, copy_id, label).status() == 201
      expect anonymous().get(path).int_at("improvable") == improvable
    }
  })
}

test "only a librarian publishes" with scenarios {
  with_server(() => {
    head = log_in("head")
    temple = add_copy(head, add_edition(head, "Derge", 1), "Temple")
    callers = [anonymous(), new_member(head, "ann", "volunteer"), head]
    expect callers.map(caller => post_publication(caller, "A class", "copy_id", temple).status())
      == [401, 403, 201]
  })
}

test "a publication needs a title, and one copy or edition that's known" with scenarios {
  with_server(() => {
    head = log_in("head")
    derge = add_edition(head, "Derge", 1)
    for title in ["", "ཀ".repeat(501)] {
      expect post_publication(head, title, "edition_id", derge).status() == 400
    }

    for body in [
      `{"copy_id":"a"}`,
      `{"title":"a"}`,
      `{"title":"a","copy_id":null}`,
      `{"title":"a","copy_id":"b","edition_id":"c"}`,
    ] {
      expect head.post("/publications", body).status() == 400
    }

    for source in ["copy_id", "edition_id"] {
      expect post_publication(head, "a", source, "unknown").status() == 404
    }

    both = json.object().put("title", "a").put("copy_id", add_copy(head, derge, "Temple"))
    expect head.post("/publications", both.put("edition_id", derge).finish()).status() == 400

    expect head.get("/editions/{derge}/publications").body == `{"publications":[]}`
    expect post_publication(head, "ཀ".repeat(500), "edition_id", derge).status() == 201
    expect head.get("/editions/unknown/publications").status() == 404
  })
}

test "withdrawing a publication leaves its scans, and the other publications" with scenarios {
  with_server(() => {
    head = log_in("head")
    derge = add_edition(head, "Derge", 1)
    temple = add_copy(head, derge, "Temple")
    url = post_scan(head, temple, "1 front legible").text_at("url")
    _ = post_publication(head, "Other blocks", "edition_id", add_edition(head, "Narthang", 1))
    ids = ["c", "b", "a"].map(
      title => post_publication(head, title, "copy_id", temple).text_at("id")
    )

    path = "/publications/{ids[1]}"
    expect head.delete(path).status() == 204
    expect head.get(path).status() == 404 and head.delete(path).status() == 404
    expect head.get("{path}/page").status() == 404
    expect anonymous().get("/editions/{derge}/publications").json_at("publications")
      == "[\{\"id\":\"{ids[0]}\",\"title\":\"c\"},\{\"id\":\"{ids[2]}\",\"title\":\"a\"}]"
    expect anonymous().get(url).bytes() == picture("{temple} 1 front legible")
  })
}

test "of two requests for an edition's last publication, one is refused" with scenarios {
  with_server(() => {
    head = log_in("head")
    derge = add_edition(head, "Derge", 1)
    temple = add_copy(head, derge, "Temple")
    for _ in 1..20 { _ = publish_copy(head, temple) }
    statuses = tasks.map_index(2, _ => post_publication(head, "Last", "edition_id", derge).status())
    expect statuses.sorted() == [201, 409]
  })
}

test "whatever fails, an accepted publication is kept and a retry doesn't add another"
    with scenarios {
  with_server(() => {
    head = log_in("head")
    derge = add_edition(head, "Derge", 1)
    temple = add_copy(head, derge, "Temple")
    _ = post_scan(head, temple, "1 front legible")
    client = head.with_header("idempotency-key", "a")
    first = simulate(() => post_publication(client, "Winter retreat", "copy_id", temple))

    id = publish_copy(client, temple)
    if first.end is :status(201) { expect first.text_at("id") == id }
    expect head.get("/publications/{id}").json_at("reading")
      == head.get("/copies/{temple}/reading").body
    expect head.get("/editions/{derge}/publications").int_at("publications.size") == 1
  })
}

test "the longest edition is published 20 times, and stays until each is withdrawn" with scenarios {
  set_time_limit(120s)
  with_server(() => {
    head = log_in("head")
    edition = add_edition(head, "Derge", 2000, irregular: List.filled_by(500, i => "{i * 4}.1"))
    paths = List.filled_by(20, _ => {
      published = post_publication(head, "All gaps", "edition_id", edition)
      expect published.status() == 201 and published.int_at("reading.gaps") == 5000
      expect not published.body.contains("main_copy")
      path_of(published)
    })

    expect post_publication(head, "All gaps", "edition_id", edition).status() == 409
    sides = open_page("{paths[0]}/page").sides
    expect sides.size == 5000 and sides.all(side => side.words.ends_with(" Missing"))
    for path in paths {
      expect head.delete("/editions/{edition}").status() == 409
      expect head.delete(path).status() == 204
    }

    expect head.delete("/editions/{edition}").status() == 204
  })
}

// ## A damaged copy and its edition, both published

// `displaced` is Temple's illegible 1 back, which neither publication uses.
data Damaged {
  head: TestClient,
  ann: TestClient,
  derge: Text,
  temple: Text,
  hermitage: Text,
  displaced: Uploaded,
  of_copy: scenarios.Reply,
  of_edition: scenarios.Reply,
}

fn publish_damaged() -> Damaged {
  head = log_in("head")
  (ann, derge) = (new_member(head, "ann", "volunteer"), add_edition(head, "Derge", 3))
  (temple, hermitage) = (add_copy(head, derge, "Temple"), add_copy(head, derge, "Hermitage"))
  for label in ["1 front legible", "2 front legible", "2 back illegible", "3 back legible"] {
    _ = add_scan(ann, temple, label)
  }

  displaced = add_scan(ann, temple, "1 back illegible")
  for label in ["1 front legible", "1 back legible"] { _ = add_scan(ann, hermitage, label) }
  of_copy = post_publication(head, "Winter retreat", "copy_id", temple)
  of_edition = post_publication(head, "Fewest switches", "edition_id", derge)
  expect of_copy.status() == 201 and of_edition.status() == 201
  Damaged { head, ann, derge, temple, hermitage, displaced, of_copy, of_edition }
}

fn path_of(published: scenarios.Reply) -> Text { "/publications/{published.text_at("id")}" }

fn sources(published: scenarios.Reply) -> List<Text> {
  columns(published, "reading.sides", ["source", "scan.from_copy.name"])
}

test "a copy's publication favors that copy, and an edition's has the fewest switches"
    with scenarios {
  with_server(() => {
    Damaged { head, derge, temple, of_copy, of_edition, .. } = publish_damaged()
    rest: List<Text> = ["main Temple", "main Temple", "gap", "main Temple"]
    expect sources(of_copy) == ["main Temple", "substitute Hermitage"] + rest
    expect ["switches", "substitutes", "illegible", "gaps"].map(
      it => of_copy.int_at("reading.{it}")
    ) == [2, 1, 1, 1]
    expect of_copy.int_at("improvable") == 0
    expect of_copy.json_at("reading") == head.get("/copies/{temple}/reading").body
    expect open_page("{path_of(of_copy)}/page").sides
      == open_page("/copies/{temple}/reading/page").sides

    expect sources(of_edition) == ["substitute Hermitage", "substitute Hermitage"] + rest
    expect of_edition.text_at("reading.main_copy.name") == "Temple"
    expect of_edition.int_at("reading.switches") == 1
    expect columns(anonymous().get("/editions/{derge}/publications"), "publications", ["title"])
      == ["Winter retreat", "Fewest switches"]
  })
}

// Both readings and their pages have to be as they were published, with `name` for Hermitage's.
fn Damaged.check_publications(self, improvable: Int, name: Str) {
  for published in [@of_copy, @of_edition] {
    shown = anonymous().get(path_of(published))
    expect shown.json_at("reading") == published.json_at("reading").replace("Hermitage", name)
    expect shown.int_at("improvable") == improvable
    page = open_page("{path_of(published)}/page")
    expect page.top.any(
      line => line.starts_with("{improvable} side") and line.contains("improvable")
    )
    expect page.sides[1].words == "Leaf 1 back Substitute from {name}"
  }
}

test "only a publication's improvable and its copies' names follow later changes" with scenarios {
  with_server(() => {
    library = publish_damaged()
    Damaged { head, ann, temple, hermitage, displaced, .. } = library
    _ = (add_scan(ann, temple, "1 back legible"), add_scan(ann, hermitage, "2 back legible"))
    filler = add_scan(ann, hermitage, "3 front illegible")
    live = "/copies/{temple}/reading"
    expect anonymous().get(live).int_at("gaps") == 0
    expect open_page("{live}/page").sides.sum(side => side.pictures.size) == 6
    library.check_publications(2, "Hermitage")

    for unused in [displaced, filler] { expect ann.delete(unused.path).status() == 204 }
    library.check_publications(1, "Hermitage")

    name = "<b>རི་ཁྲོད</b>"
    expect head.patch("/copies/{hermitage}", json.object().put("name", name).finish()).status()
      == 200
    library.check_publications(1, name)
    start([])
    library.check_publications(1, name)
  })
}
