import json
import tasks
import server/scenarios { TestClient, anonymous }
import ./scenes { add_copy, add_edition, log_in, post_copy, publish_copy, with_server }

test "a copy is listed under its edition, which a librarian can correct" with scenarios {
  with_server(() => {
    head = log_in("head")
    (derge, narthang) = (add_edition(head, "Derge", 2), add_edition(head, "Narthang", 2))
    id = add_copy(head, derge, "Temple")
    expect anonymous().get("/editions/{derge}/copies").text_at("copies.0.name") == "Temple"

    expect head.patch("/copies/{id}", `{"edition_id":"unknown"}`).status() == 400
    expect head.patch("/copies/{id}", "\{\"edition_id\":\"{narthang}\"}").status() == 200
    expect anonymous().get("/editions/{derge}/copies").int_at("copies.size") == 0
    expect anonymous().get("/copies/{id}").text_at("edition_id") == narthang
  })
}

test "an edition is deleted only once it has no copies" with scenarios {
  with_server(() => {
    head = log_in("head")
    edition = add_edition(head, "Derge", 2)
    id = add_copy(head, edition, "Temple")
    expect head.delete("/editions/{edition}").status() == 409
    expect head.delete("/copies/{id}").status() == 204
    expect head.delete("/editions/{edition}").status() == 204
    expect post_copy(head, edition, "Temple").status() == 400
  })
}

test "of two requests for an edition's last copy, one is refused" with scenarios {
  with_server(() => {
    head = log_in("head")
    edition = add_edition(head, "Derge", 2)
    for i in 1..30 { _ = add_copy(head, edition, "Copy {i}") }
    statuses = tasks.map_index(2, i => post_copy(head, edition, "Last {i}").status())
    expect statuses.sorted() == [201, 409]
  })
}

test "a copy needs a name that tells it from its edition's others" with scenarios {
  with_server(() => {
    head = log_in("head")
    derge = add_edition(head, "Derge", 2)
    expect post_copy(head, derge, "A").status() == 201
    expect post_copy(head, derge, "A").status() == 409
    blank = post_copy(head, derge, " ")
    expect blank.status() == 400 and blank.text_at("field") == "name"
    expect blank.text_at("message") == "name: must have a letter or a digit"
    expect head.get("/editions/{derge}/copies").int_at("copies.size") == 1
  })
}

table Naming       | typed: Str             | status: Int {
  space            | " "                    | 400
  zero_width_space | "\u{200b}"             | 400
  hangul_filler    | "\u{3164}"             | 400
  dashes           | "--"                   | 400
  tibetan_marks    | "༄༅།"                  | 400
  taken            | "Temple"               | 409
  padded           | " Temple "             | 409
  widely_padded    | "\u{a0}Temple\u{3000}" | 409
  unpadded         | "Shrine"               | 409
  lower_case       | "temple"               | 200
  tibetan          | "རི་ཁྲོད"                 | 200
  digit            | "2"                    | 200
  tibetan_digit    | "༢"                    | 200
  marked           | " (a) "                | 200
}

test "a name is judged alike when a copy is recorded, renamed or moved" with scenarios {
  with_server(() => {
    head = log_in("head")
    (derge, narthang) = (add_edition(head, "Derge", 1), add_edition(head, "Narthang", 1))
    for name in ["Temple", " Shrine "] { _ = add_copy(head, derge, name) }
    for naming in Naming.all {
      added = post_copy(head, derge, naming.typed)
      expect added.status() == if naming.status == 200 { 201 } else { naming.status }
      if naming.status == 200 { _ = head.delete("/copies/{added.text_at("id")}") }

      for edition in [derge, narthang] {
        path = "/copies/{add_copy(head, edition, "Gift")}"
        stored = head.get(path).body
        fields = json.object().put("edition_id", derge).put("name", naming.typed)
        expect head.patch(path, fields.finish()).status() == naming.status
        if naming.status == 200 {
          expect head.get(path).text_at("name") == naming.typed
        } else {
          expect head.get(path).body == stored
        }

        expect head.delete(path).status() == 204
      }
    }
  })
}

test "a copy's own name isn't in its way, and a publication's refusal comes before a name's"
    with scenarios {
  with_server(() => {
    head = log_in("head")
    (derge, narthang) = (add_edition(head, "Derge", 1), add_edition(head, "Narthang", 1))
    (temple, _) = (add_copy(head, derge, "Temple"), add_copy(head, narthang, "Temple"))
    expect head.patch("/copies/{temple}", `{"name":"Temple "}`).status() == 200

    move = json.object().put("edition_id", narthang).finish()
    expect head.patch("/copies/{temple}", move).text_at("error") == "name_taken"
    _ = publish_copy(head, temple)
    expect head.patch("/copies/{temple}", move).text_at("error") == "published"
  })
}

fn move_as(librarian: TestClient, path: Str, edition: Str, name: Str) -> scenarios.Reply {
  librarian.patch(path, json.object().put("edition_id", edition).put("name", name).finish())
}

test "a bad edition is refused first, then a blank name, a publication, a taken name and the limit"
    with scenarios {
  with_server(() => {
    head = log_in("head")
    (derge, full) = (add_edition(head, "Derge", 1), add_edition(head, "Narthang", 1))
    for i in 1..=30 { _ = add_copy(head, full, "Copy {i}") }
    temple = add_copy(head, derge, "Temple")
    path = "/copies/{temple}"
    stored = head.get(path).body
    over = head.patch(path, json.object().put("edition_id", full).finish())
    expect over.status() == 409
    expect over.text_at("message") == "An edition can have at most 30 copies."
    taken = move_as(head, path, full, "Copy 1")
    expect taken.status() == 409 and taken.text_at("error") == "name_taken"

    _ = publish_copy(head, temple)
    published = move_as(head, path, full, "Copy 1")
    expect published.status() == 409 and published.text_at("error") == "published"
    blank = move_as(head, path, full, " ")
    expect blank.status() == 400 and blank.text_at("field") == "name"
    expect head.get(path).body == stored

    stray = post_copy(head, "unknown", " ")
    expect stray.status() == 400 and stray.text_at("field") == "edition_id"
  })
}

test "a copy whose name is taken in another edition is moved there under a new one" with scenarios {
  with_server(() => {
    head = log_in("head")
    (derge, narthang) = (add_edition(head, "Derge", 1), add_edition(head, "Narthang", 1))
    _ = add_copy(head, derge, "Temple")
    added = post_copy(head, narthang, "Temple")
    expect added.status() == 201
    path = "/copies/{added.text_at("id")}"
    expect head.patch(path, json.object().put("edition_id", derge).finish()).status() == 409
    expect head.get(path).body == added.body

    expect move_as(head, path, derge, "Gift").status() == 200
    expect head.patch(path, `{"name":"Gift"}`).status() == 200
  })
}

test "of those who race for a name, one gets it" with scenarios {
  with_server(() => {
    head = log_in("head")
    (derge, narthang) = (add_edition(head, "Derge", 1), add_edition(head, "Narthang", 1))
    paths = [derge, narthang].map(edition => "/copies/{add_copy(head, edition, "Gift")}")
    fields = json.object().put("edition_id", derge).put("name", "Temple").finish()
    (added, corrected) = simulate(
      only: [],
      () => tasks.all(
        () => head.post("/copies", fields).status(),
        () => tasks.map_index(2, i => head.patch(paths[i], fields).status()),
      ),
    )

    expect ([added] + corrected).sorted() is [200 | 201, 409, 409]
  })
}
